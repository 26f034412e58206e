// Works through the pallet with every station at once, each in a task of its own.
import tasks
import ./bench { Bench, Job }
import ./plan { Plan }
import ./progress
import ./runs { Outcome }
import ./unit { Unit }

pub port Stations {
  // `passed` confirms a charge or a wipe. `error` is the station's own failure, not the tablet's.
  run(job: Job) within forever -> passed | failed | error
}

// How many times faster than real time the shift goes.
pub type Speed = Int where 1 <= it

type ShiftClock { began: MonotonicTime, length: Duration, speed: Speed }

fn ShiftClock.elapsed(self) -> Duration { (Clock.monotonic() - @began) * @speed }
fn ShiftClock.time_left(self) -> Duration { @length - @elapsed() }

// Rounds up, so that a wait this long is never too short.
fn ShiftClock.real_time(self, shift_time: Duration) -> Duration {
  shift_time.micros().ceil_div(@speed) * 1us
}

shared port Floor = Bench { start, finish, time_to_rest_end, is_done, snapshot }

// Wakes the idle stations when there may be work for them, or none left for anyone.
const changed = tasks.Notify.new()

// Returns the bench as it's left when the work runs out, the shift ends or the task is canceled.
// It may use no stream or file, since a stalled one would stop every station but not the clock.
pub fn work(plan: Plan, units: [Unit], speed: Speed, shows_progress: Bool = false) -> Bench
    uses Stations, Clock, Timer, tasks, progress.Backlog {
  // There's one bench, which begins with all of these tablets and is returned as it was last seen.
  claim Bench.new.calls.size == 1
  claim before Bench.new(used, given) { identical(used, plan) and identical(given, units) }
  claim last Bench.snapshot returned seen and identical(seen, result)

  // A proof can't follow the bench while the tasks share it, so this rests on the check at the end.
  claim unit.are_same_tablets(units, result.units)

  with Floor = Bench.new(plan, units) {
    clock = ShiftClock { began: Clock.monotonic(), length: plan.shift, speed }
    tasks.limit_waits(plan.shift / speed, () => {
      tasks.each_index(plan.stations.size, station => operate(station, clock, shows_progress))
    })

    done = Floor.snapshot()
    if not done.has_just(units) { panic("the bench keeps its tablets") }
    done
  }
}

fn operate(station: Size, clock: ShiftClock, shows_progress: Bool) {
  // A station runs only the job that the bench has just given it.
  claim before attempt(job, _) {
    last Floor.start(asked, _) returned some(given) and asked == station and given == job
  }

  // The bench is told how that job really ended, once, before the station asks for another.
  claim before Floor.finish(told, outcome, _) {
    told == station
      and last attempt returned ended
      and ended == outcome
      and attempt.calls.size == Floor.finish.calls.size + 1
  }

  claim before Floor.start(asked, _) {
    asked == station and attempt.calls.size == Floor.finish.calls.size
  }

  claim attempt.calls.size == Floor.finish.calls.size

  while wait_for_job(station, clock) is some(job) {
    outcome = attempt(job, clock.speed)
    aftermath = Floor.finish(station, outcome, clock.time_left())
    changed.wake_all()
    if shows_progress { progress.show_job(clock.elapsed(), job, outcome, aftermath) }
  }

  // The others may be waiting on a job of this station's that no longer fits in the shift.
  changed.wake_all()
}

// Returns none once there's no work left for any station, or the shift has been ended.
fn wait_for_job(station: Size, clock: ShiftClock) -> Job? {
  while not tasks.is_canceled() {
    time_left = clock.time_left()
    if Floor.start(station, time_left) is some(job) { return job }
    if Floor.is_done(time_left) { break }

    match Floor.time_to_rest_end(station, time_left) {
      // A wait's own timeout may run a millisecond over, which is seconds of a sped-up shift.
      some(wait) => _ = tasks.cancel_on_wake(changed, () => Timer.sleep(clock.real_time(wait)))
      none => _ = changed.wait()
    }
  }

  none
}

// At a high speed, a step is shorter than the machine's timers can measure.
const timer_slack = 20ms

fn attempt(job: Job, speed: Speed) -> Outcome {
  // A tablet passes or fails only if the station says so, and not by an error or by silence.
  claim (result == :passed) == Stations.run(job) returned :passed
  claim (result == :failed) == Stations.run(job) returned :failed
  claim Stations.run.calls.size == 1

  patience = job.step.duration * 2 / speed + timer_slack
  match tasks.limit_waits(patience, () => Stations.run(job)) {
    :passed => :passed
    :failed => :failed
    :error | :malformed => :station_error
    :timed_out | :canceled => if tasks.is_canceled() { :interrupted } else { :no_answer }
  }
}
