// Which tablet is in which station, and which goes next. Stations and tablets are numbered by their
// positions in the plan and the pallet.
import sorted { SortedSet }
import ./grading { Step }
import ./plan { Plan, Station }
import ./unit { Outcome, Unit, are_same_tablets, has_one_more_run }

// A station gives up on a tablet's step after this many faults, and leaves it to the others.
const tries_per_station = 3

// A station is taken out of service once it has faulted on this many tablets with no verdict in
// between. It counts tablets and not faults, so that one awkward tablet can't close a station.
const faulted_units_limit = 3

// `number` counts the station's jobs, from 1.
pub data Job { station: Text, number: Int, serial: Text, step: Step }

// What came of a job: the tablet's grade if it now has one, and whether the station is still open.
pub data Aftermath { grade: Text?, is_in_service: Bool }

type Post {
  station: Station,
  steps: List<Step>,
  holds: Size? = none,
  jobs_started: Int = 0,
  faulted_units: Set<Size> = Set(),
}

fn Post.is_in_service(self) -> Bool { @faulted_units.size < faulted_units_limit }

fn Post.accepts(self, unit: Unit) -> Bool {
  @is_in_service() and unit.faults_at(@station.name) < tries_per_station
}

pub type Bench {
  pub readonly units: List<Unit>,
  posts: List<Post>,
  // The line for each step. A tablet is in one of them unless it's graded or in a station.
  lines: Map<Text, SortedSet<Size>>,
}
  // The tablets are always the ones that it began with.
  claim every method { are_same_tablets(old @units, @units) }

pub fn Bench.new(plan: Plan, units: [Unit]) -> Bench {
  claim identical(result.units, units)

  posts = plan.stations.map(station => Post {
    station,
    steps: station.steps.map(name => copy plan.steps[name]),
  })

  var lines = Map<Text, SortedSet<Size>>()
  for name, _ in plan.steps { lines[name] = SortedSet.new() }
  for at, unit in units { join_line(edit lines, at, unit) }
  Bench { units: copy units, posts, lines }
}

fn join_line(edit lines: Map<Text, SortedSet<Size>>, at: Size, unit: Unit) {
  step = unit.next_step() else return
  if not lines[step.name].add(at) { panic("a tablet joins a line only when it's in none") }
}

// The earliest tablet on the pallet that this station could finish a step on in the time left.
// Favoring the earliest means that a short shift grades some tablets, and doesn't half-test all.
fn Bench.next_for(self, post: Post, time_left: Duration) -> Size? {
  if not post.is_in_service() { return none }
  heads = post.steps.filter_map(step => {
    if step.duration > time_left { return none }
    @lines[step.name].iter().first_where(at => post.accepts(@units[at]))
  })

  heads.min()
}

// Moves a tablet into a free station, if one is waiting for it.
pub fn Bench.start(edit self, station: Size, time_left: Duration) -> Job? {
  require station < @posts.size and @posts[station].holds is none

  claim identical(@units, old @units)

  // A station is only ever given the step that its tablet's results call for.
  claim if result is some(job) {
    @posts[station].holds is some(at)
      and at < @units.size
      and @units[at].serial == job.serial
      and @units[at].next == :run(job.step)
  }

  at = try @next_for(@posts[station], time_left)
  step = @units[at].next_step() else panic("a tablet in a line has a next step")
  if not @lines[step.name].remove(at) { panic("a tablet is in the line for its next step") }

  edit post = @posts[station]
  post.holds = at
  post.jobs_started += 1
  Job { station: post.station.name, number: post.jobs_started, serial: @units[at].serial, step }
}

// Takes the tablet out of a station, and puts it in the line for whatever it needs next.
pub fn Bench.finish(edit self, station: Size, outcome: Outcome) -> Aftermath {
  // The tablet in this station gains one run, with this very outcome. No other tablet is touched.
  claim every at, unit in @units {
    if (old @posts)[station].holds == at {
      has_one_more_run((old @units)[at], unit, @posts[station].station.name, outcome)
    } else {
      identical(unit, (old @units)[at])
    }
  }

  // Without a verdict, it still needs the same step.
  claim every at, unit in @units {
    if outcome is not :passed | :failed {
      unit.next == (old @units)[at].next and identical(unit.results, (old @units)[at].results)
    }
  }

  edit post = @posts[station]
  at = post.holds.take() else panic("only a station with a job finishes one")
  if outcome.is_fault() { post.faulted_units.add(at) }
  if unit.verdict_of(outcome) is not none { post.faulted_units.clear() }

  @units[at].record(post.station.name, outcome)
  join_line(edit @lines, at, @units[at])
  grade: Text? = if @units[at].next is :award(awarded) { awarded.name } else { none }
  Aftermath { grade, is_in_service: post.is_in_service() }
}

// Whether nothing is running, and nothing more can start.
pub fn Bench.is_done(self, time_left: Duration) -> Bool {
  @posts.all(post => post.holds is none) and @posts.all(post => @next_for(post, time_left) is none)
}

// Whether faults have left no station that would run this tablet's next step.
pub fn Bench.is_stranded(self, unit: Unit) -> Bool {
  step = unit.next_step() else return false
  not @posts.any(post => post.station.steps.has(step.name) and post.accepts(unit))
}

pub fn Bench.out_of_service(self) -> List<Text> {
  @posts.filter(post => not post.is_in_service()).map(post => copy post.station.name)
}

// A copy, for reading the bench while it's shared.
pub fn Bench.snapshot(self) -> Bench {
  claim identical(result, self)

  self
}
