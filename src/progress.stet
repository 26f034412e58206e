// The lines on standard error, for whoever is watching the shift.
import exec
import net
import queue
import tasks
import ./bench { Aftermath, Job }
import ./grading { Outlet }
import ./report { Report }
import ./runs { Outcome, Run }

// The lines that are waiting to be written.
pub shared port Backlog = queue.Queue<LogLine> { handle }

// It has no limit, since the report keeps every run anyway.
pub fn new_backlog() -> queue.Queue<LogLine> { queue.Queue<LogLine>.new(Size.max_items()) }

fn backlog(take request: queue.Request<LogLine>) -> queue.Response<LogLine> {
  Backlog.handle(request)
}

fn post(take line: LogLine) {
  if not queue.try_put(backlog, line) { panic("the backlog is open while there's work") }
}

// Runs `work`, and writes its progress from another task, so that it never waits for a reader.
pub inline fn show_during<R: Owned>(work: fn() -> R) -> R {
  stream: net.ConnId? = if Exec.standard_stream(:error) is :ok(opened) { opened } else { none }
  (finished, _) = tasks.all(
    () => {
      finished = work()
      queue.close(backlog)
      finished
    },
    () => write_backlog(stream),
  )

  // A signal cancels the writer before the last lines are posted.
  tasks.uncanceled(1s, () => write_backlog(stream))
  finished
}

// Log blocks every task while it waits, so it's only for a standard error that can't be opened.
fn write_backlog(stream: net.ConnId?) {
  while queue.pop(backlog) is :ok(line) {
    match stream {
      some(opened) => _ = Net.write(opened, "{line.unquoted()}\n")
      none => Log.line(line)
    }
  }
}

pub fn show_job(elapsed: Duration, job: Job, outcome: Outcome, aftermath: Aftermath) {
  time = clock_face(elapsed)
  post("{time} {job.station}: {job.serial} {job.step.name} {outcome}")
  if aftermath.grade is some(grade) { post("{time} {job.serial} is graded {grade}") }
  match (aftermath.was_in_service, aftermath.is_in_service) {
    (true, false) => post("{time} {job.station} is out of service")
    (false, true) => post("{time} {job.station} is back in service")
    (true, true) | (false, false) => {}
  }
}

fn clock_face(elapsed: Duration) -> LogLine {
  seconds = elapsed.seconds()
  minutes = seconds / 60
  "{minutes / 60}:{minutes % 60 / 10}{minutes % 10}:{seconds % 60 / 10}{seconds % 10}"
}

expect "{clock_face(10h + 5m + 9s)}" == "10:05:09"

pub fn show_summary(findings: Report) {
  resale = count(findings, :resale)
  repair = count(findings, :repair)
  parts = count(findings, :parts)
  unfinished = findings.unfinished.size
  Log.line("{resale} for resale, {repair} for repair, {parts} for parts, {unfinished} unfinished")

  worth = findings.graded.sum(row => i128(row.value_cents))
  spent = findings.graded.sum(row => cost(row.runs[row.carried_runs..]))
    + findings.unfinished.sum(row => cost(row.runs[row.carried_runs..]))
  Log.line("the graded tablets are worth {worth} cents, and the shift cost {spent}")
}

fn count(findings: Report, outlet: Outlet) -> Int {
  findings.graded.count(row => row.outlet == outlet)
}

fn cost(runs: [Run]) -> i128 { runs.sum(run => i128(run.cents)) }
