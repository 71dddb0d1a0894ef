// Runs the real main on a simulated machine, and tests its command line and its streams. What it
// prints for a job is tested in command/, which has a file for each subject.
import server/scenarios { CommandResult, run_command, start_command }
import ./sample_jobs { flat_template, level_stations }

const small_job = flat_template + level_stations("0 flat", 10000, [1000, -500])

fn with_tool(scene: fn()) {
  scenarios.run(main, autostart: false, files: [("level", small_job)], scene)
}

// Runs the command to its end, with this standard input.
pub fn cutfill(arguments: Str, input: Str = "") -> CommandResult {
  var outcome = CommandResult {}
  with_tool(() => { outcome = run_command(arguments, input: input) })
  outcome
}

// Checks that --haul adds these tables, and changes nothing else.
pub fn expect_plan(input: Str, added: Str, options: Str = "", exit_code: u8 = 0) {
  plain = cutfill(options, input)
  expect plain.exit_code == exit_code
  expect cutfill("--haul {options}", input)
    == CommandResult { ..plain, stdout: "{plain.stdout}\n{added}" }
}

test "a job may come from a file or from standard input" with scenarios {
  piped = cutfill("", small_job)
  expect piped.exit_code == 0 and piped.stdout.ends_with("total         50.000  23.750\n")
  expect cutfill("-", small_job) == piped
  expect cutfill("level") == piped
}

test "a mistake in the command line prints no tables" with scenarios {
  arguments = each("--round level", "level level")
  refusal = cutfill(arguments)
  expect refusal.exit_code == 2 and refusal.stdout == ""
  expect refusal.stderr.starts_with("cutfill: ")
}

test "a reader that goes away ends the tool with 141" with scenarios {
  with_tool(() => {
    process = start_command("level")
    process.close_output()
    expect process.wait_for_exit(1m) == 141
  })
}

test "a miss is still reported when the reader goes away" with scenarios {
  with_tool(() => {
    process = start_command("")
    process.close_output()
    process.type_text(flat_template + level_stations("0 flat", 10000, [0, 9000]))
    process.close_input()
    expect process.wait_for_exit(1m) == 141
    expect process.stderr() == """
      cutfill: station 10000, left: the slope misses the surveyed ground
      cutfill: station 10000, right: the slope misses the surveyed ground

      """
  })
}
