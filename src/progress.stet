// The lines on standard error, for whoever is watching the shift.
import ./bench { Aftermath, Job }
import ./grading { Outlet }
import ./report { Report }
import ./unit { Outcome, Run }

pub fn show_job(elapsed: Duration, job: Job, outcome: Outcome, aftermath: Aftermath) {
  time = clock_face(elapsed)
  Log.line("{time} {job.station}: {job.serial} {job.step.name} {outcome}")
  if aftermath.grade is some(grade) { Log.line("{time} {job.serial} is graded {grade}") }
  if not aftermath.is_in_service { Log.line("{time} {job.station} is out of service") }
}

fn clock_face(elapsed: Duration) -> LogLine {
  seconds = elapsed.seconds()
  minutes = seconds / 60
  "{minutes / 60}:{minutes % 60 / 10}{minutes % 10}:{seconds % 60 / 10}{seconds % 10}"
}

expect "{clock_face(10h + 5m + 9s)}" == "10:05:09"

pub fn show_summary(findings: Report) {
  resale = count(findings, :resale)
  repair = count(findings, :repair)
  parts = count(findings, :parts)
  unfinished = findings.unfinished.size
  Log.line("{resale} for resale, {repair} for repair, {parts} for parts, {unfinished} unfinished")

  worth = findings.graded.sum(row => i128(row.value_cents))
  spent =
    findings.graded.sum(row => cost(row.runs)) + findings.unfinished.sum(row => cost(row.runs))
  Log.line("the graded tablets are worth {worth} cents, and the shift cost {spent}")
}

fn count(findings: Report, outlet: Outlet) -> Int {
  findings.graded.count(row => row.outlet == outlet)
}

fn cost(runs: [Run]) -> i128 { runs.sum(run => i128(run.cents)) }
