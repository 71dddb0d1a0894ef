import ./job
import ./model { Side, Site }
import ./random_jobs { Scale, draw_job, job_text }

test "the exact and the rounded tables match the model" (seed: u32, scale: Scale) {
  sites = draw_job(seed, scale)
  road = job.parse(job_text(sites)).stations.map(station => sections.measure(station))
  expect tables(road, :exact) == model.run(sites, is_exact: true).stdout
  expect tables(road, :rounded) == model.run(sites, is_exact: false).stdout
}

test "the tables match the model at the limits of every length" {
  far = Int.max_value()
  side = Side { pieces: [(far / 2, far), (0, -far)], cut: (1, 9), fill: (1, 9) }
  sites = [-far, far].map(end => Site {
    distance: end,
    elevation: 0,
    left: side,
    right: side,
    ground: [(-far, end), (far, -end)],
  })

  road = job.parse(job_text(sites)).stations.map(station => sections.measure(station))
  expect misses(road).is_empty()
  notation = each(Notation.all)
  expect tables(road, notation) == model.run(sites, is_exact: notation is :exact).stdout
}

test "the drawn jobs have every outcome, and many have complete totals" {
  reports = List.filled_by(
    100,
    seed => model.run(draw_job(u32(seed), :tiny), is_exact: true).stdout.replace("\t", " "),
  )
  for phrase in ["left cut", "right fill", "left none", "slope misses", "edge is outside"] {
    expect reports.count(text => text.contains(phrase)) >= 5
  }

  expect reports.count(text => not text.contains("- -")) >= 15
}

test "areas and volumes are rounded to the nearest thousandth" {
  expect [0, 499, 500, 999_500, 12_345_678].map(
    area => figure(Fraction.whole(area), :area, :rounded)
  ) == ["0.000", "0.000", "0.001", "1.000", "12.346"]
  expect figure(Fraction.whole(1_234_500_000), :volume, :rounded) == "1.235"
}

test "a figure just short of a tie isn't rounded twice" {
  short = Fraction.whole(-1).div(Fraction.whole(1_000_000))
  expect figure(Fraction.whole(1).half().add(short), :length, :rounded) == "0"
  expect figure(Fraction.whole(500).add(short), :area, :rounded) == "0.000"
  expect figure(Fraction.whole(500_000).add(short), :volume, :rounded) == "0.000"
}
