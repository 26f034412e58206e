// The rules on one station's faults: its tries at a step, its rests, going out of service and its
// trials. Tablets are numbered, and times are given, as in bench.stet.

// How long a station waits, from the end of a fault, before a later try at a step or a trial job.
const rest = 10m

// A station's first tries at a tablet's step may come in a row. Each later one follows a rest.
pub const quick_tries = 3

// A station gives up on a tablet's step after this many faults, and leaves it to the others.
const tries_per_station = 6

// A station is taken out of service once it has faulted on this many tablets with no verdict in
// between. It counts tablets and not faults, so that one awkward tablet can't close a station.
const faulted_units_limit = 3

// A station stays out of service for good once this many trials in a row have faulted.
const faulted_trials_limit = 12

// What one station's faults in this shift hold against it.
pub type FaultRecord {
  // The tablets that it has faulted on while in service, since its last verdict.
  pub readonly faulted_units: Set<Size> = Set(),
  faulted_trials: Int = 0,
  // When it may take a trial job, if it's out of service and has one left.
  trial_due: Duration? = none,
  // When it may try each tablet again, for those on which it has had its quick tries.
  retries_due: Map<Size, Duration> = Map(),
}

pub fn FaultRecord.new() -> FaultRecord { FaultRecord {} }

pub fn FaultRecord.is_in_service(self) -> Bool { @faulted_units.size < faulted_units_limit }

// Whether the station is in service, or may take a trial job.
pub fn FaultRecord.may_work(self, time_left: Duration) -> Bool {
  @is_in_service() or (@trial_due is some(due) and time_left <= due)
}

// Whether the station may try a tablet's next step, on which it has faulted `step_faults` times.
pub fn FaultRecord.may_try(self, tablet: Size, step_faults: Int, time_left: Duration) -> Bool {
  if not @may_work(time_left) or step_faults >= tries_per_station { return false }
  if step_faults < quick_tries { return true }
  due = @retries_due.get(tablet) else return true
  time_left <= due
}

// A pass or a failure shows that the station works, and so puts it back in service.
pub fn FaultRecord.count_verdict(edit self) {
  @faulted_units.clear()
  @faulted_trials = 0
  @trial_due = none
}

// Counts a fault that has just ended. `step_faults` includes this one.
pub fn FaultRecord.count_fault(edit self, tablet: Size, step_faults: Int, time_left: Duration) {
  if @is_in_service() { @faulted_units.add(tablet) } else { @faulted_trials += 1 }

  has_trial = not @is_in_service() and @faulted_trials < faulted_trials_limit
  @trial_due = if has_trial { time_left - rest } else { none }
  if step_faults >= quick_tries { @retries_due[tablet] = time_left - rest }
}

pub fn FaultRecord.next_rest_end(self, time_left: Duration) -> Duration? {
  claim if result is some(first) { first < time_left }
  claim if @trial_due is some(due) and due < time_left { result is some(first) and due <= first }
  claim every _, due in @retries_due {
    if due < time_left { result is some(first) and due <= first }
  }

  var ends = @retries_due.values()
  if @trial_due is some(due) { ends.push(due) }
  ends.filter(due => due < time_left).max()
}
