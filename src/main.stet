// The command: reads the input files, works one shift, and prints the report.
import cli
import exec
import io
import json
import sockets
import system
import tasks
import ./carry_over
import ./input { Invalid }
import ./pallet
import ./plan
import ./progress
import ./report
import ./shift { Stations }
import ./stand_ins
import ./unit
import ./bench

// Grades a pallet of returned tablets on stand-in stations, and prints a report in JSON.
data Options {
  plan: cli.File,  // the grades, values, tests and stations, in JSON
  pallet: cli.File,  // the tablets, in CSV
  stand_ins: cli.File,  // the defects and faults for the stations to act out, in JSON
  carry_over: cli.File?,  // begin with the runs and unfinished tablets in an earlier shift's report
  speed: shift.Speed = 1,  // run N times faster than real time
  quiet: Bool,  // print no progress or summary on standard error
}

Options is cli.Cli {
  plan as "PLAN", pallet as "PALLET", stand_ins as "STAND_INS", carry_over as "--carry-over REPORT"
}

// A tablet's results come from the stations by one route, and each link of it has its own claims.
claim never uses Stations except [shift.attempt]
claim never uses shift.attempt except [shift.operate]
claim never uses shift.Floor.start except [shift.operate]
claim never uses shift.Floor.finish except [shift.operate]
claim never uses unit.Unit.record except [bench.Bench.finish]

// Nothing but the report, or the text of --help, goes to standard output.
claim never uses Stdout except [deliver, cli.read, cli.report]
claim before Exec.standard_stream(stream) { stream is :error }

const all_graded: u8 = 0
const some_unfinished: u8 = 1
const bad_input: u8 = 2
const report_lost: u8 = 3

// Any failure names the file.
fn load<T: Owned>(file: cli.File, parse: fn(Str) -> T fails Invalid) -> T {
  text = io.read_text(file.path()) catch e { input.refuse("{e.unquoted()}") }
  parse(text) catch Invalid(invalid) { input.refuse("{file}: {invalid.message}") }
}

fn run(options: Options) -> u8 {
  claim before pallet.parse(_, used) { last plan.parse returned read and identical(used, read) }
  claim before shift.work(used, _, _, _) { last plan.parse returned read and identical(used, read) }
  claim before report.of(used, _, _) { last plan.parse returned read and identical(used, read) }
  claim before carry_over.parse(_, used, given) {
    last plan.parse returned read
      and identical(used, read)
      and last pallet.parse returned listed
      and identical(given, listed)
  }

  // The shift is given the whole pallet, with all that's carried over.
  claim before shift.work(_, units, _, _) {
    if options.carry_over is none {
      last pallet.parse returned listed and identical(units, listed)
    } else {
      last carry_over.parse returned joined and identical(units, joined.units)
    }
  }

  // The report is of the bench that the shift left.
  claim before report.of(_, done, _) { last shift.work returned left and identical(done, left) }
  claim before deliver(findings) { last report.of returned made and findings == made }
  claim if succeeds { deliver.calls.size == 1 }

  // Signals are caught from before the shift until its report is out, however long that takes.
  claim before shift.work(_, _, _, _) { Signals.catch called }
  claim before Signals.release(_, _) { deliver returned _ }
  claim before sockets.until_signal(_, grace, _) { grace == forever }

  the_plan = load(options.plan, text => plan.parse(text))
  var units = load(options.pallet, text => pallet.parse(text, the_plan))
  var serials = Set.of(units.map(unit => copy unit.serial))
  if options.carry_over is some(earlier) {
    intake = load(earlier, text => carry_over.parse(text, the_plan, units))
    serials.extend(intake.reported)
    units = intake.units
  }

  stations =
    load(options.stand_ins, text => stand_ins.parse(text, the_plan, serials, options.speed))

  ((findings, exit_code), received) = sockets.until_signal([:int, :term, :hup], forever, () => {
    // A signal ends the shift early, and what's been found so far is still reported.
    made = with Stations = stations, progress.Backlog = progress.new_backlog() {
      progress.show_during(() => {
        done = shift.work(the_plan, units, options.speed, not options.quiet)
        report.of(the_plan, done, was_stopped: tasks.is_canceled())
      })
    }

    delivered = tasks.uncanceled(forever, () => deliver(made))
    (made, delivered)
  })

  if not options.quiet { progress.show_summary(findings) }
  if received is some(signal) { Signals.exit_with_signal(signal) }
  exit_code
}

fn deliver(findings: report.Report) -> u8 {
  claim result == report_lost or (io.printed() is some(out) and json.means(out, findings))
  claim result == report_lost or (result == all_graded) == findings.unfinished.is_empty()
  claim (result == report_lost) == io.write_stdout failed _

  io.write_stdout(findings.to_json()) catch e {
    return complain(report_lost, "the report was lost: {e}")
  }

  if findings.unfinished.is_empty() { all_graded } else { some_unfinished }
}

fn complain(exit_code: u8, message: Str) -> u8 {
  io.report(exit_code, "grading-bench: {system.unquoted_line(message)}")
}

// `cli.read` keeps only an option's last value, and for a List, --help would say "can be repeated".
// It accepts no separate value that looks like an option, so only what follows `--` is left out.
fn count_carry_overs() -> Int {
  Env.args()
    .split_where(arg => arg == "--")[0]
    .count(arg => arg == "--carry-over" or arg.starts_with("--carry-over="))
}

fn main() -> u8 {
  options = cli.read<Options>("grading-bench") catch e { return cli.report(e) }
  if count_carry_overs() > 1 {
    return complain(bad_input, "--carry-over can be given only once")
  }

  run(options) catch Invalid(invalid) { complain(bad_input, invalid.message) }
}
