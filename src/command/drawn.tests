// Compares all that the command prints with the slow model, on jobs that are drawn at random.
import server/scenarios { CommandResult }
import ../main { cutfill }
import ../model
import ../random_jobs { Scale, draw_haul_job, draw_job, job_text, terms_text }

test "the tables, the misses and the exit code match the model" (seed: u32, scale: Scale)
    with scenarios {
  sites = draw_job(seed, scale)
  for (options, is_exact) in [("", false), ("--exact", true)] {
    model.Output { stdout, stderr, exit_code } = model.run(sites, is_exact)
    expect cutfill(options, job_text(sites)) == CommandResult { exit_code, stdout, stderr }
  }
}

test "a plan matches the model, and its lines change nothing without --haul" (
  seed: u32,
  scale: Scale,
) with scenarios {
  (sites, terms) = draw_haul_job(seed, scale)
  for options in ["", "--haul", "--haul --exact"] {
    hauling: model.Hauling? = if options.contains("--haul") { terms } else { none }
    model.Output { stdout, stderr, exit_code } =
      model.run(sites, options.contains("--exact"), hauling)
    expect cutfill(options, terms_text(terms) + job_text(sites))
      == CommandResult { exit_code, stdout, stderr }
  }
}
