// cutfill [--exact] [--haul] [FILE]
//
// Reads a job from the named file or standard input, and prints its stakes, areas and volumes.
// With --haul, it also plans where the soil goes.
import cli
import io
import system
import ./job
import ./report
import ./sections { Section }
import ./soil { Terms }

// Finds where a road's side slopes meet the ground, and totals the digging and filling.
data Options {
  file: cli.FileOrDash?,  // the job's templates and stations, or standard input if it's left out
  exact: Bool,            // print exact fractions of mm, mm2 and mm3, and round nothing
  haul: Bool,             // also plan what to haul where, what to waste and what to borrow
}

Options is cli.Cli { file as "FILE" }

const exit_missed: u8 = 1
const exit_bad_input: u8 = 2
const exit_output_lost: u8 = 3

fn main() -> u8 {
  // The report has every station that was read, and the exit code is the report's.
  claim before print_report(reported, _, _) {
    any job.parse returned parsed {
      reported == parsed.stations.map(station => sections.measure(station))
    }
  }

  // Hauls are only ever planned by the job's own shrink and reach.
  claim before print_report(_, _, haul_terms) {
    haul_terms is none or any job.parse returned parsed { haul_terms == parsed.terms }
  }

  claim every print_report returned exit_code { result == exit_code }

  // Only the command line, or a job that can't be read, keeps the report from being printed.
  claim print_report called or read_input failed or job.parse failed or cli.read failed
  claim if read_input failed or job.parse failed { result == 2 }

  options = cli.read<Options>("cutfill") catch e { return cli.report(e) }
  input = read_input(options.file) catch e { return complain(exit_bad_input, "{e}") }
  given = job.parse(input) catch mistake {
    place = if mistake.line is some(number) { "line {number}: " } else { "" }
    return complain(exit_bad_input, place + mistake.message)
  }

  road = given.stations.map(station => sections.measure(station))
  notation: report.Notation = if options.exact { :exact } else { :rounded }
  print_report(road, notation, if options.haul { given.terms } else { none })
}

// Returns the exit code.
fn print_report(road: [Section], notation: report.Notation, haul_terms: Terms?) -> u8 {
  spec is_staked = road.all(section => section.is_staked())
  claim result == 3 or result == if is_staked { 0 } else { 1 }
  claim io.with_stdout.calls.size == 1
  claim (result != 3) == (io.with_stdout returned _)
  claim if result != 3 { io.report.calls.size == report.misses(road).size }

  // A closed pipe ends the tool as it writes, so every miss has to be sent out before then.
  claim before io.with_stdout { io.report.calls.size == report.misses(road).size }
  claim never uses Stdout except [io.with_stdout]

  var exit_code: u8 = 0
  for miss in report.misses(road) { exit_code = complain(exit_missed, miss) }

  io.with_stdout(add => add(report.tables(road, notation, haul_terms))) catch e {
    return complain(exit_output_lost, "the output is incomplete: {e}")
  }

  exit_code
}

fn read_input(file: cli.FileOrDash?) -> List<u8> { io.reader_or_stdin(file?.path()).read_all() }

// Prints the message on standard error, with any control characters escaped, and returns the code.
fn complain(exit_code: u8, message: Str) -> u8 {
  io.report(exit_code, "cutfill: {system.unquoted_line(message)}")
}
