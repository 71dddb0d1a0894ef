import ./job
import ./model { Hauling, Site }
import ./random_jobs { Scale, draw_haul_job, draw_job, job_text, terms_text }

// Writes the job out, reads it back and measures it.
fn measure_job(sites: [Site], hauling: Hauling? = none) -> (List<Section>, Terms) {
  heading = hauling.map(terms_text) else ""
  given = job.parse(heading + job_text(sites))
  (given.stations.map(sections.measure), given.terms)
}

test "the exact and the rounded tables match the model" (seed: u32, scale: Scale) {
  sites = draw_job(seed, scale)
  (road, _) = measure_job(sites)
  expect tables(road, :exact) == model.run(sites, is_exact: true).stdout
  expect tables(road, :rounded) == model.run(sites, is_exact: false).stdout
}

test "the tables match the model at the limits of every length" {
  far = Int.max_value()
  last = each("surface", "ditch")
  side = model.Side {
    pieces: [("surface", far / 2, far), (last, 0, -far)],
    cut: (1, 9),
    fill: (1, 9),
  }

  sites = [-far, far].map(end => Site {
    distance: end,
    elevation: 0,
    left: side,
    right: side,
    ground: [(-far, end), (far, -end)],
  })

  (road, _) = measure_job(sites)
  expect misses(road).is_empty()
  notation = each(Notation.all)
  expect tables(road, notation) == model.run(sites, is_exact: notation is :exact).stdout
}

test "the drawn jobs have every outcome, and many have complete totals" {
  reports = List.filled_by(
    100,
    seed => model.run(draw_job(u32(seed), :tiny), is_exact: true).stdout.replace("\t", " "),
  )
  for phrase in ["left cut", "right fill", "left none", "slope misses", "edge is outside"] {
    expect reports.count(text => text.contains(phrase)) >= 5
  }

  expect reports.count(text => text.contains("ditch left out")) >= 25
  expect reports.count(text => not text.contains("- -")) >= 15
}

test "areas and volumes are rounded to the nearest thousandth" {
  expect [0, 499, 500, 999_500, 12_345_678].map(
    area => figure(Fraction.whole(area), :area, :rounded)
  ) == ["0.000", "0.000", "0.001", "1.000", "12.346"]
  expect figure(Fraction.whole(1_234_500_000), :volume, :rounded) == "1.235"
}

test "a figure just short of a tie isn't rounded twice" {
  short = Fraction.whole(-1).div(Fraction.whole(1_000_000))
  expect figure(Fraction.whole(1).half().add(short), :length, :rounded) == "0"
  expect figure(Fraction.whole(500).add(short), :area, :rounded) == "0.000"
  expect figure(Fraction.whole(500_000).add(short), :volume, :rounded) == "0.000"
}

test "a plan matches the model on the longest road" {
  far = Int.max_value()
  side = model.Side { pieces: [("surface", 1, 0)], cut: (1, 1), fill: (1, 1) }
  sites = [(-far, 3), (1 - far, 0), (0, 0), (1, -1), (2, 0), (far - 1, 0), (far, -2)].map(
    ((distance, height)) => Site {
      distance,
      elevation: 0,
      left: side,
      right: side,
      ground: [(-9, height), (9, height)],
    }
  )
  hauling = Hauling { shrink: each(-99, 0, 99), reach: each(none, far) }
  (road, terms) = measure_job(sites, hauling)
  expect tables(road, :exact, terms) == model.run(sites, true, hauling).stdout
}

test "many of the drawn plans haul both ways, and many are cut short by the reach" {
  var both_ways = 0, limited = 0
  for seed in 0..100 {
    (sites, hauling) = draw_haul_job(u32(seed), :tiny)
    (road, terms) = measure_job(sites, hauling)
    hauls = plans.plan(road, terms).hauls
    if 0 < hauls.count(haul => haul.dug < haul.placed) < hauls.size { both_ways += 1 }
    if hauls != plans.plan(road, Terms { ..terms, reach: none }).hauls { limited += 1 }
  }

  expect both_ways >= 10 and limited >= 10
}
