// Which tablet is in which station, and which goes next. Whether a station's own faults let it take
// a job is decided in faults.stet. Stations and tablets are numbered by their positions in the plan
// and the pallet. The time is given as `time_left`, which counts down to the end of the shift.
import sorted { SortedMap }
import ./faults { FaultRecord, quick_tries }
import ./grading { Step }
import ./plan { Plan, Station }
import ./runs { Outcome }
import ./unit { Unit, are_same_tablets, has_one_more_run }

// `number` counts the station's jobs, from 1.
pub data Job { station: Text, number: Int, serial: Text, step: Step }

// What came of a job: the tablet's grade if it now has one, and whether the station was in service
// before the job and after it.
pub data Aftermath { grade: Text?, was_in_service: Bool, is_in_service: Bool }

// A station at work. A `Station` is only its entry in the plan, which never changes. Its `Post`
// adds what it holds now, and what it has done in this shift.
type Post {
  station: Station,
  // The steps that `station` names, with their costs and times.
  steps: List<Step>,
  holds: Size? = none,
  jobs_started: Int = 0,
  faults: FaultRecord = FaultRecord.new(),
}

// The tablets that are waiting for one step. A SortedSet would do, but it has no claims.
type Line = SortedMap<Size, ()>

// Whether this station is in service, runs the tablet's next step, and has faulted on it fewer
// times.
fn Post.has_fewer_faults(self, unit: Unit, step_faults: Int) -> Bool {
  step = unit.next_step() else return false
  @faults.is_in_service()
    and @station.steps.has(step.name)
    and unit.faults_at(@station.name) < step_faults
}

// Whether the rules on faults let this station begin the next step of `units[at]` at this time.
// `posts` is all of the stations, since a step goes first to those that have faulted on it least.
fn Post.accepts(self, at: Size, units: [Unit], posts: [Post], time_left: Duration) -> Bool {
  require at < units.size

  // Only this shift's faults make a station turn a tablet away.
  claim if @faults.faulted_units.is_empty()
      and not units[at].runs[units[at].carried_runs..].any(run => run.outcome.is_fault()) {
    result
  }

  unit = units[at]
  step_faults = unit.faults_at(@station.name)
  if not @faults.may_try(at, step_faults, time_left) { return false }
  step_faults == 0 or not posts.any(other => other.has_fewer_faults(unit, step_faults))
}

pub type Bench {
  pub readonly units: List<Unit>,
  posts: List<Post>,
  // The line for each step. A tablet is in one of them unless it's graded or in a station.
  lines: Map<Text, Line>,
}
  // A tablet is in one station at a time.
  claim every later in 0..@posts.size {
    every earlier in 0..later {
      @posts[later].holds is none or @posts[later].holds != @posts[earlier].holds
    }
  }
  // A station only holds a tablet that's waiting for a step that the station can run.
  claim every post in @posts {
    if post.holds is some(at) {
      at < @units.size and @units[at].next is :run(step) and post.station.steps.has(step.name)
    }
  }
  claim every post in @posts { post.steps.map(step => step.name) == post.station.steps }
  // A line only has tablets that are waiting for its step, and that aren't in a station.
  claim every _, line in @lines { line.is_valid() }
  claim every name, line in @lines {
    every entry in line.entries() {
      entry.key < @units.size
        and waits_for(@units[entry.key], name)
        and not is_held(@posts, entry.key)
    }
  }
  // No tablet is forgotten: until it's graded, it's in a station or in the line for its next step.
  claim every at, unit in @units {
    if unit.next is :run(step) { is_held(@posts, at) or is_in_line(@lines, step.name, at) }
  }
  // The tablets and the stations are always the ones that it began with.
  claim every method { are_same_tablets(old @units, @units) }
  claim every method {
    @posts.map(post => post.station) == (old @posts).map(post => post.station)
  }
  // A tablet changes only when its station finishes a job.
  claim every method except [finish] { identical(@units, old @units) }

spec fn waits_for(unit: Unit, name: Str) -> Bool { unit.next is :run(step) and step.name == name }

spec fn is_held(posts: [Post], at: Int) -> Bool {
  any post in posts { post.holds == at }
}

spec fn is_in_line(lines: Map<Text, Line>, step: Str, at: Size) -> Bool {
  lines.get(step) is some(line) and line.has(at)
}

// Whether this tablet is free, and this station could finish its next step in the time left.
spec fn Bench.could_start(self, post: Post, at: Size, time_left: Duration) -> Bool {
  at < @units.size
    and not is_held(@posts, at)
    and post.accepts(at, @units, @posts, time_left)
    and any step in post.steps {
      waits_for(@units[at], step.name) and step.duration <= time_left
    }
}

spec fn are_others_alone(was: [Post], now: [Post], station: Int) -> Bool {
  now.size == was.size and every at in 0..now.size { at == station or identical(now[at], was[at]) }
}

pub fn Bench.new(plan: Plan, units: [Unit]) -> Bench {
  claim identical(result.units, units)
  claim result.posts.map(post => post.station) == plan.stations
  claim every post in result.posts { post.holds is none }

  posts = plan.stations.map(station => Post {
    station,
    steps: station.steps.map(name => copy plan.steps[name]),
  })

  var lines = Map<Text, Line>()
  for name, _ in plan.steps { lines[name] = SortedMap.new() }
  for at, unit in units {
    invariant every _, line in lines { line.is_valid() }
    invariant every earlier in 0..at {
      if units[earlier].next is :run(step) { is_in_line(lines, step.name, earlier) }
    }

    join_line(edit lines, at, unit)
  }

  Bench { units: copy units, posts, lines }
}

fn join_line(edit lines: Map<Text, Line>, at: Size, unit: Unit) {
  step = unit.next_step() else return
  if lines[step.name].put(at, ()) is not none {
    panic("a tablet joins a line only when it's in none")
  }
}

// The earliest tablet on the pallet that this station could finish a step on in the time left.
// Favoring the earliest means that a short shift grades some tablets, and doesn't half-test all.
fn Bench.next_for(self, post: Post, time_left: Duration) -> Size? {
  claim if result is some(at) { @could_start(post, at, time_left) }
  claim every at in 0..@units.size {
    if @could_start(post, at, time_left) { result is some(first) and first <= at }
  }

  heads = post.steps.filter_map(step => {
    if step.duration > time_left { return none }
    @first_in_line(post, step.name, time_left)
  })

  heads.min()
}

fn Bench.first_in_line(self, post: Post, step: Str, time_left: Duration) -> Size? {
  claim if result is some(at) {
    at < @units.size
      and waits_for(@units[at], step)
      and not is_held(@posts, at)
      and post.accepts(at, @units, @posts, time_left)
  }

  claim every at, unit in @units {
    if waits_for(unit, step)
        and not is_held(@posts, at)
        and post.accepts(at, @units, @posts, time_left) {
      result is some(first) and first <= at
    }
  }

  if not post.faults.may_work(time_left) { return none }
  post.first_accepted(@lines[step], @units, @posts, time_left)
}

fn Post.first_accepted(
  self,
  line: Line,
  units: [Unit],
  posts: [Post],
  time_left: Duration,
) -> Size? {
  proved require line.is_valid() and every entry in line.entries() { entry.key < units.size }

  claim if result is some(at) {
    at < units.size
      and @accepts(at, units, posts, time_left)
      and any entry in line.entries() { entry.key == at }
  }

  claim every entry in line.entries() {
    if @accepts(entry.key, units, posts, time_left) { result is some(first) and first <= entry.key }
  }

  for entry in line.iter() {
    if @accepts(entry.key, units, posts, time_left) { return entry.key }
  }

  none
}

// Moves a tablet into a free station, if one is waiting for it.
pub fn Bench.start(edit self, station: Size, time_left: Duration) -> Job? {
  require station < @posts.size and @posts[station].holds is none

  claim are_others_alone(old @posts, @posts, station)

  // A station is only ever given the step that its tablet's results call for.
  claim if result is some(job) {
    @posts[station].holds is some(at)
      and at < @units.size
      and @units[at].serial == job.serial
      and @units[at].next == :run(job.step)
  }

  // The job goes to this station, which can run it, and its tablet wasn't in another.
  claim if result is some(job) {
    job.station == @posts[station].station.name
      and @posts[station].station.steps.has(job.step.name)
      and @posts[station].holds is some(at)
      and not is_held(old @posts, at)
  }

  // A station is never left idle while a tablet could start on it, and takes the earliest.
  claim every at in 0..@units.size {
    if (old self).could_start((old @posts)[station], at, time_left) {
      result is not none and @posts[station].holds is some(first) and first <= at
    }
  }

  // No station gets a step that it has faulted on six times today, or a job that isn't allowed yet.
  claim if result is some(job) and @posts[station].holds is some(at) {
    @units[at].runs[@units[at].carried_runs..].count(run => {
      run.step == job.step.name
        and run.station == job.station
        and run.outcome is :station_error | :no_answer
    }) < 6 and (old self).could_start((old @posts)[station], at, time_left)
  }

  claim result is none or (old @posts)[station].faults.may_work(time_left)
  claim if result is none { identical(self, old self) }

  at = try @next_for(@posts[station], time_left)
  step = @units[at].next_step() else panic("a tablet in a line has a next step")
  if @lines[step.name].remove(at) is none { panic("a tablet is in the line for its next step") }

  edit post = @posts[station]
  post.holds = at
  post.jobs_started += 1
  Job { station: post.station.name, number: post.jobs_started, serial: @units[at].serial, step }
}

// Takes the tablet out of a station, and puts it in the line for whatever it needs next.
pub fn Bench.finish(edit self, station: Size, outcome: Outcome, time_left: Duration) -> Aftermath {
  // The tablet in this station gains one run, with this very outcome. No other tablet is touched.
  claim every at, unit in @units {
    if (old @posts)[station].holds == at {
      has_one_more_run((old @units)[at], unit, @posts[station].station.name, outcome)
    } else {
      identical(unit, (old @units)[at])
    }
  }

  claim @posts[station].holds is none and are_others_alone(old @posts, @posts, station)

  // Without a verdict, it still needs the same step.
  claim every at, unit in @units {
    if outcome is not :passed | :failed {
      unit.next == (old @units)[at].next and identical(unit.results, (old @units)[at].results)
    }
  }

  // A fault that leaves the station out of service keeps it from all work for ten minutes.
  claim if outcome is :station_error | :no_answer and not @posts[station].faults.is_in_service() {
    every later: Duration {
      later <= time_left - 10m or not @posts[station].faults.may_work(later)
    }
  }

  edit post = @posts[station]
  at = post.holds.take() else panic("only a station with a job finishes one")
  was_in_service = post.faults.is_in_service()
  @units[at].record(post.station.name, outcome)
  match outcome {
    :passed | :failed => post.faults.count_verdict()
    :station_error | :no_answer =>
      post.faults.count_fault(at, @units[at].faults_at(post.station.name), time_left)
    :interrupted => {}
  }

  join_line(edit @lines, at, @units[at])
  grade: Text? = if @units[at].next is :award(awarded) { awarded.name } else { none }
  Aftermath { grade, was_in_service, is_in_service: post.faults.is_in_service() }
}

// How long it is until the next of this station's rests ends, and it should ask for work again.
pub fn Bench.time_to_rest_end(self, station: Size, time_left: Duration) -> Duration? {
  require station < @posts.size

  // A station never sleeps past a time at which it could begin a job that it can't begin now.
  claim every at in 0..@units.size {
    every later: Duration {
      if later <= time_left
          and @could_start(@posts[station], at, later)
          and not @could_start(@posts[station], at, time_left) {
        result is some(wait) and later <= time_left - wait
      }
    }
  }

  claim if result is some(wait) { wait > 0s }

  @posts[station].faults.time_to_rest_end(time_left)
}

// Whether nothing is running, and nothing more can start, now or after any wait.
pub fn Bench.is_done(self, time_left: Duration) -> Bool {
  claim result == every post in @posts {
    post.holds is none and every at in 0..@units.size {
      every later: Duration { later > time_left or not @could_start(post, at, later) }
    }
  }

  @posts.all(post => post.holds is none)
    and not @posts.any(post => @has_work_ahead(post, time_left))
}

// Waiting only ends rests, so it's enough to look at the last moment at which each step fits.
fn Bench.has_work_ahead(self, post: Post, time_left: Duration) -> Bool {
  post.steps.any(step => {
    step.duration <= time_left and @first_in_line(post, step.name, step.duration) is not none
  })
}

// Whether each station for this tablet's next step is out of service, or has had its quick tries.
pub fn Bench.is_stranded(self, unit: Unit) -> Bool {
  claim result
    == (unit.next is :run(step) and every post in @posts {
      if post.station.steps.has(step.name) {
        not post.faults.is_in_service() or unit.faults_at(post.station.name) >= 3
      }
    })

  unit.next is :run(_) and not @posts.any(post => post.has_fewer_faults(unit, quick_tries))
}

// The harm that trying elsewhere first could do, if stations each left a tablet to the other.
// Unless it's stranded, some station that runs its step would take it at once.
pub proof fn stations_never_wait_for_each_other(bench: Bench, at: Size, time_left: Duration) {
  require at < bench.units.size

  claim if bench.units[at].next is :run(step) and not bench.is_stranded(bench.units[at]) {
    any post in bench.posts {
      post.station.steps.has(step.name) and post.accepts(at, bench.units, bench.posts, time_left)
    }
  }
}

pub fn Bench.out_of_service(self) -> List<Text> {
  @posts.filter(post => not post.faults.is_in_service()).map(post => copy post.station.name)
}

// Whether these are the tablets on the bench, in order, with the runs that they carried over.
pub fn Bench.has_just(self, pallet: [Unit]) -> Bool {
  claim result == are_same_tablets(pallet, @units)

  pallet.size == @units.size and every at, unit in @units {
    unit.serial == pallet[at].serial
      and unit.model == pallet[at].model
      and unit.rules == pallet[at].rules
      and unit.runs[..unit.carried_runs] == pallet[at].runs[..pallet[at].carried_runs]
  }
}

// A copy, for reading the bench while it's shared.
pub fn Bench.snapshot(self) -> Bench {
  claim identical(result, self)

  self
}
