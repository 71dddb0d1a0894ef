// Draws jobs at random, for comparing the program with the model.
import random
import ./model { Hauling, Side, Site }

pub table Scale | factor: Int {
  tiny          | 1
  real          | 1000
  huge          | 10_000_000_000_000_000
}

// With a `scale` of 1 the numbers are tiny, so that ties and touches are common.
fn draw_site(edit rng: random.Rng, distance: Int, scale: Int) -> Site {
  var ground = List<(Int, Int)>(), offset = -draw(edit rng, 4 * scale, 20 * scale)
  for _ in 0..draw(edit rng, 2, 20) {
    ground.push((offset, draw(edit rng, -3 * scale, 3 * scale)))
    offset += draw(edit rng, 1, 8 * scale)
  }

  left = draw_side(edit rng, scale)
  right = draw_side(edit rng, scale)
  Site { distance, elevation: draw(edit rng, -scale, scale), left, right, ground }
}

fn draw_side(edit rng: random.Rng, scale: Int) -> Side {
  var pieces = List<(Text, Int, Int)>()
  count = draw(edit rng, 1, 4)
  sure_surface = rng.below(count)
  for at in 0..count {
    keyword = if at == sure_surface or rng.below(5) == 0 { "surface" } else { "ditch" }
    pieces.push((keyword, draw(edit rng, 0, 3 * scale), draw(edit rng, -scale, scale)))
  }

  cut = (draw(edit rng, 1, 3), draw(edit rng, 1, 3))
  fill = (draw(edit rng, 1, 3), draw(edit rng, 1, 3))
  Side { pieces, cut, fill }
}

fn draw(edit rng: random.Rng, low: Int, high: Int) -> Int { low + rng.below(high - low + 1) }

pub fn draw_job(seed: u32, size: Scale) -> List<Site> {
  scale = size.factor
  var rng = random.new(seed), sites = List<Site>(), distance = -5 * scale
  for _ in 0..draw(edit rng, 1, 4) {
    distance += draw(edit rng, 1, 9 * scale)
    sites.push(draw_site(edit rng, distance, scale))
  }

  sites
}

// A longer road with few misses. Half of the roads have level ground, evenly spaced stations and
// one template, so that plans often tie.
pub fn draw_haul_job(seed: u32, size: Scale) -> (List<Site>, Hauling) {
  scale = size.factor
  var rng = random.new(seed), sites = List<Site>(), distance = -5 * scale
  is_even = rng.below(2) == 0
  for _ in 0..draw(edit rng, 1, 10) {
    distance += if is_even { 4 * scale } else { draw(edit rng, 1, 9 * scale) }
    var site = draw_site(edit rng, distance, scale)
    height = draw(edit rng, -2, 2) * scale
    if is_even {
      side = Side { pieces: [("surface", scale, 0)], cut: (1, 1), fill: (1, 1) }
      site = Site {
        distance,
        elevation: 0,
        left: side,
        right: side,
        ground: [(0, height), (1, height)],
      }
    }

    if rng.below(15) > 0 {
      site.ground.insert(0, (-200 * scale, height))
      site.ground.push((200 * scale, height))
    }

    site.is_unfit = rng.below(6) == 0
    sites.push(site)
  }

  shrink = if rng.below(2) == 0 { 0 } else { draw(edit rng, -99, 99) }
  reach: Int? = if rng.below(3) == 0 { none } else { draw(edit rng, 0, 20) * scale }
  (sites, Hauling { shrink, reach })
}

pub fn terms_text(terms: Hauling) -> Text {
  "shrink {terms.shrink}\n" + (terms.reach.map(limit => "reach {limit}\n") else "")
}

fn template_text(name: Str, side: Side) -> Text {
  var text = "template {name}\ncut {side.cut.0}:{side.cut.1}\nfill {side.fill.0}:{side.fill.1}\n"
  for (keyword, width, rise) in side.pieces { text.add("{keyword} {width} {rise}\n") }
  text
}

pub fn job_text(sites: [Site]) -> Text {
  var text = ""
  for at, site in sites {
    text.add(template_text("left{at}", site.left) + template_text("right{at}", site.right))
    text.add("station {site.distance}\nroad {site.elevation} left{at} right{at}\n")
    if site.is_unfit { text.add("unfit\n") }
    for (offset, elevation) in site.ground { text.add("ground {offset} {elevation}\n") }
  }

  text
}
