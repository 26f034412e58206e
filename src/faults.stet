// The rules on one station's faults: its tries at a step, its rests, going out of service and its
// trials. Tablets are numbered, and times are given, as in bench.stet.

// How long a station waits, from the end of a fault, before a later try at a step or a trial job.
const rest_length = 10m

// A station's first tries at a tablet's step may come in a row. Each later one follows a rest.
pub const quick_tries = 3

// A station gives up on a tablet's step after this many faults, and leaves it to the others.
const tries_per_station = 6

// A station is taken out of service once it has faulted on this many tablets with no verdict in
// between. It counts tablets and not faults, so that one awkward tablet can't close a station.
const faulted_units_limit = 3

// A station stays out of service for good once this many trials in a row have faulted.
const faulted_trials_limit = 12

// A wait after a fault.
type Rest { time_left_at_end: Duration }

fn Rest.is_over(self, time_left: Duration) -> Bool { time_left <= @time_left_at_end }
fn Rest.time_to_end(self, time_left: Duration) -> Duration { time_left - @time_left_at_end }

// What one station's faults in this shift hold against it.
pub type FaultRecord {
  // The tablets that it has faulted on while in service, since its last verdict.
  pub readonly faulted_units: Set<Size> = Set(),
  faulted_trials: Int = 0,
  // The rest before its next trial job, if it's out of service and has one left.
  trial_rest: Rest? = none,
  // The rest before it tries each tablet again, for those on which it has had its quick tries.
  retry_rests: Map<Size, Rest> = Map(),
}

pub fn FaultRecord.new() -> FaultRecord { FaultRecord {} }

pub fn FaultRecord.is_in_service(self) -> Bool { @faulted_units.size < faulted_units_limit }

// Whether the station is in service, or may take a trial job.
pub fn FaultRecord.may_work(self, time_left: Duration) -> Bool {
  @is_in_service() or (@trial_rest is some(rest) and rest.is_over(time_left))
}

// Whether the station may try a tablet's next step, on which it has faulted `step_faults` times.
pub fn FaultRecord.may_try(self, tablet: Size, step_faults: Int, time_left: Duration) -> Bool {
  if not @may_work(time_left) or step_faults >= tries_per_station { return false }
  if step_faults < quick_tries { return true }
  rest = @retry_rests.get(tablet) else return true
  rest.is_over(time_left)
}

// A pass or a failure shows that the station works, and so puts it back in service.
pub fn FaultRecord.count_verdict(edit self) {
  @faulted_units.clear()
  @faulted_trials = 0
  @trial_rest = none
}

// Counts a fault that has just ended. `step_faults` includes this one.
pub fn FaultRecord.count_fault(edit self, tablet: Size, step_faults: Int, time_left: Duration) {
  if @is_in_service() { @faulted_units.add(tablet) } else { @faulted_trials += 1 }

  rest = Rest { time_left_at_end: time_left - rest_length }
  has_trial = not @is_in_service() and @faulted_trials < faulted_trials_limit
  @trial_rest = if has_trial { rest } else { none }
  if step_faults >= quick_tries { @retry_rests[tablet] = rest }
}

// How long it is until the next of the station's rests ends, if any is still going.
pub fn FaultRecord.time_to_rest_end(self, time_left: Duration) -> Duration? {
  claim if result is some(wait) { wait > 0s }
  claim if @trial_rest is some(rest) and not rest.is_over(time_left) {
    result is some(wait) and wait <= rest.time_to_end(time_left)
  }

  claim every _, rest in @retry_rests {
    if not rest.is_over(time_left) { result is some(wait) and wait <= rest.time_to_end(time_left) }
  }

  var waits = @retry_rests.map((_, rest) => rest.time_to_end(time_left))
  if @trial_rest is some(rest) { waits.push(rest.time_to_end(time_left)) }
  waits.filter(wait => wait > 0s).min()
}
