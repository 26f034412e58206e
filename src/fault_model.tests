// A model of all the rules on faults, beside the model of grading in model.tests. It works
// generated shifts on faulty stations, and judges when each job began, and when the shift ended, by
// the words of README.md and NOTES.md. It works everything out from a diary of the jobs.
import sim
import tasks
import ./bench { Job }
import ./grading { Grade, Rules, Step }
import ./plan { Plan, Station }
import ./progress
import ./report
import ./samples
import ./shift { Stations }
import ./unit { Unit }

// Every tablet needs these steps, in this order.
const route: List<Text> = ["charge", "wipe", "board"]

type Minutes = Int where 1 <= it <= 12
type ShiftMinutes = Int where 20 <= it <= 600
type TabletCount = Int where 1 <= it <= 7
type FaultCount = Int where 0 <= it <= 24
type Machines = List<Machine> where 1 <= it.size <= 4

// Each spell is that many faults and then a verdict. After its spells, a machine always works.
data Machine { runs: [Bool; 3], hangs: Bool, spells: [FaultCount; 3] }

// Each tablet's charge faulted `carried_faults` times at the first machine, in an earlier shift.
// Those don't count, so the model never looks at them.
data World {
  machines: Machines,
  minutes: [Minutes; 3],
  tablets: TabletCount,
  shift: ShiftMinutes,
  carried_faults: FaultCount,
}

fn Machine.faults_on(self, job: Int) -> Bool {
  var left = job
  for faults in @spells {
    if left <= faults + 1 { return left <= faults }
    left -= faults + 1
  }

  false
}

// The first machine takes any step that no other does.
fn World.can_run(self, station: Int, step: Int) -> Bool {
  @machines[station].runs[step] or (station == 0 and not @machines.any(other => other.runs[step]))
}

fn World.plan(self) -> Plan {
  steps = List.filled_by(3, at => Step { name: route[at], cents: 1, duration: @minutes[at] * 1m })
  parts = Grade { name: "parts", outlet: :parts, requires: [], cents: 1 }
  Plan {
    shift: @shift * 1m,
    steps: Map.of(steps, step => (copy step.name, copy step)),
    models: Map.of_pairs([("m", Frozen.of(Rules { mandatory: steps, grades: [parts] }))]),
    stations: List.filled_by(@machines.size, station => Station {
      name: "{station}",
      steps: numbers(3).filter(step => @can_run(station, step)).map(step => copy route[step]),
    }),
  }
}

fn numbers(count: Size) -> List<Int> { List.filled_by(count, at => at) }
fn number(name: Str) -> Int { name.to_int() else panic("it's named by its number") }

type Kind = began | verdict | fault | cut_off
data Event { kind: Kind, time: Duration, station: Int, tablet: Int, step: Int }

shared port Diary = Events { add, all }

type Events { list: List<Event> = [] }

fn Events.add(edit self, event: Event) { @list.push(event) }
fn Events.all(self) -> List<Event> { @list }

type Bay { world: World, opened: MonotonicTime }

fn Bay.note(self, kind: Kind, job: Job) {
  Diary.add(Event {
    kind,
    time: Clock.monotonic() - @opened,
    station: number(job.station),
    tablet: number(job.serial),
    step: route.find(job.step.name) else panic("it's on the route"),
  })
}

Bay is Stations {
  fn run(self, job: Job) -> Stations.run {
    machine = @world.machines[number(job.station)]
    is_fault = machine.faults_on(job.number)
    @note(:began, job)
    wake = tasks.sleep(if is_fault and machine.hangs { forever } else { job.step.duration })

    is_over = Clock.monotonic() - @opened >= @world.shift * 1m
    @note(
      if is_over and wake is not :woke { :cut_off } else if is_fault { :fault } else { :verdict },
      job,
    )
    if wake is not :woke { return :canceled }
    if is_fault {
      :error
    } else if job.step.name != "charge" and job.number % 2 == 0 {
      :failed
    } else {
      :passed
    }
  }
}

// This is 3 once the tablet has had every step.
fn next_step(past: [Event], tablet: Int) -> Int {
  past.count(event => event.tablet == tablet and event.kind is :verdict)
}

fn faults_on_next_step(past: [Event], station: Int, tablet: Int) -> List<Event> {
  step = next_step(past, tablet)
  past.filter(event => {
    event.kind is :fault
      and event.station == station
      and event.tablet == tablet
      and event.step == step
  })
}

// The fault that took this station out of service, and those of its trials since. It's empty if the
// station is in service.
fn outage(past: [Event], station: Int) -> List<Event> {
  var tablets = Set<Int>(), faults = List<Event>()
  for event in past.filter(each => each.station == station) {
    if event.kind is :verdict {
      tablets.clear()
      faults.clear()
    }

    if event.kind is :fault {
      tablets.add(event.tablet)
      if tablets.size >= 3 { faults.push(event) }
    }
  }

  faults
}

fn is_busy(past: [Event], station: Int) -> Bool {
  past.last_where(event => event.station == station)?.kind == :began
}

// The first time, from `now` on, at which this station may begin this tablet's step, if nothing
// else happens.
fn World.first_chance(self, past: [Event], station: Int, tablet: Int, now: Duration) -> Duration? {
  step = next_step(past, tablet)
  if step == 3 or not @can_run(station, step) or is_busy(past, station) { return none }
  if past.last_where(event => event.tablet == tablet)?.kind == :began { return none }

  faults = faults_on_next_step(past, station, tablet)
  for other in 0..@machines.size {
    is_rival = @can_run(other, step) and outage(past, other).is_empty()
    if is_rival and faults_on_next_step(past, other, tablet).size < faults.size { return none }
  }

  var time = now
  if faults.size >= 6 { return none }
  if faults.size >= 3 { time = max(time, faults[faults.size - 1].time + 10m) }

  out = outage(past, station)
  if out.size >= 1 + 12 { return none }
  if out.last() is some(latest) { time = max(time, latest.time + 10m) }

  if time + @minutes[step] * 1m <= @shift * 1m { time } else { none }
}

// The first time at which any station may begin any job.
fn World.next_job_time(self, past: [Event], now: Duration) -> Duration? {
  chances = numbers(@machines.size).flat_map(station => {
    numbers(@tablets).filter_map(tablet => @first_chance(past, station, tablet, now))
  })

  chances.min()
}

fn World.check_diary(self, events: [Event]) {
  var now = 0s
  for at, event in events {
    past = events[..at]

    // Time never passes while a station could be working.
    if event.time > now and @next_job_time(past, now) is some(time) { expect time >= event.time }
    now = event.time
    if event.kind is not :began { continue }

    expect event.step == next_step(past, event.tablet)
    expect numbers(@tablets)
        .find_where(tablet => @first_chance(past, event.station, tablet, now) == now)
      == event.tablet
  }

  expect @next_job_time(events, now) is none
}

fn World.check_report(self, events: [Event], findings: report.Report) {
  stations = numbers(@machines.size)
  expect findings.stations_out_of_service.map(name => number(name))
    == stations.filter(station => not outage(events, station).is_empty())

  for row in findings.unfinished {
    tablet = number(row.serial)
    is_stranded = stations.all(station => {
      not @can_run(station, next_step(events, tablet))
        or not outage(events, station).is_empty()
        or faults_on_next_step(events, station, tablet).size >= 3
    })

    expect row.reason == if is_stranded { :station_faults } else { :out_of_time }
  }
}

fn World.check(self) {
  sim.set_max_delay(0ms)
  plan = @plan()
  carried = samples.runs("charge no_answer,".repeat(@carried_faults), station: "0")
  units = List.filled_by(@tablets, at => Unit.new("{at}", "m", plan.models["m"], carried))
  opened = Clock.monotonic()
  with Diary = Events {}, progress.Backlog = progress.new_backlog() {
    done = with Stations = Bay { world: self, opened } { shift.work(plan, units, 1) }
    events = Diary.all()

    // Nothing is waited for in vain, so the shift ends with its last job.
    expect Clock.monotonic() - opened == (events.last()?.time else 0s)
    @check_diary(events)
    @check_report(events, report.of(plan, done, was_stopped: false))
  }
}

test "each job begins just when the rules on faults allow" (world: World) { world.check() }

// Generated shifts seldom last through twelve trials.
test "so it does through long outages" {
  first = Machine {
    runs: [true; 3],
    hangs: each(false, true),
    spells: [each(14, 15, 18, 24), 24, 0],
  }

  twin = Machine {
    runs: [false, each(false, true), each(false, true)],
    hangs: false,
    spells: [9, 20, 3],
  }

  World {
    machines: [first, twin],
    minutes: [2, 1, 3],
    tablets: 7,
    shift: 600,
    carried_faults: 0,
  }.check()
}
