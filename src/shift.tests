import sim
import ./samples { example_plan, tablets }

// What's really wrong with each tablet, and the grade that the example plan should give it.
table Tablet | serial: Str | defect: Str | grade: Str {
  sound      | "T1"        | ""          | "A"
  no_camera  | "T2"        | "camera"    | "B"
  cracked    | "T3"        | "screen"    | "fixable"
  locked     | "T4"        | "wipe"      | "salvage"
}

// Who is in the middle of a job, and what the stations have really said.
shared port Watch = Watcher { enter, leave, has_passed }

type Watcher { busy: Set<Text> = Set(), passes: Set<(Text, Text)> = Set() }

fn Watcher.enter(edit self, job: Job) -> Bool { @busy.add(job.station) and @busy.add(job.serial) }

fn Watcher.leave(edit self, job: Job, is_pass: Bool) {
  @busy.swap_remove(job.station)
  @busy.swap_remove(job.serial)
  if is_pass { @passes.add((copy job.serial, copy job.step.name)) }
}

fn Watcher.has_passed(self, serial: Str, step: Str) -> Bool {
  @passes.has((copy serial, copy step))
}

// `hung` lists the stations that never answer.
type FakeStations { hung: List<Text> = [], checks_overlap: Bool = true, speed: Speed = 1 }

FakeStations is Stations {
  fn run(self, job: Job) -> Stations.run {
    is_alone = Watch.enter(job)
    expect is_alone or not @checks_overlap

    wake = tasks.sleep(if @hung.has(job.station) { forever } else { job.step.duration / @speed })
    is_defect = Tablet.all.any(each => each.serial == job.serial and each.defect == job.step.name)
    is_error = wake is not :woke or sim.should_fail("station")
    Watch.leave(job, not is_error and not is_defect)
    if wake is not :woke { return :canceled }
    if is_error { :error } else if is_defect { :failed } else { :passed }
  }
}

with Watch = Watcher {}, progress.Backlog = progress.new_backlog()

fn grades(done: Bench) -> Text {
  names = done.units.map(unit => if unit.next is :award(grade) { copy grade.name } else { "-" })
  names.join(" ")
}

test "the stations work at the same time" with Stations = FakeStations {} {
  sim.set_max_delay(0ms)
  began = Clock.monotonic()
  done = work(example_plan(), tablets(4), 1)
  expect grades(done) == "A B fixable salvage"

  // One after another, these steps would take 158 minutes. T3 waits 20 for a charger, and
  // then its own steps take 39.
  expect Clock.monotonic() - began == 59m
}

test "a hung station's work goes to its twin" with Stations = FakeStations { hung: ["wiper-1"] } {
  done = work(example_plan(), tablets(4), 1)
  expect grades(done) == "A B fixable salvage"
  expect done.units[0].runs.count(run => run.outcome is :no_answer) == 1
}

test "a tablet that can't get a test is unfinished, and not marked down"
    with Stations = FakeStations { hung: ["rig-2"] } {
  done = work(example_plan(), tablets(4), 1)
  expect grades(done) == "- - fixable salvage"
  expect done.is_stranded(done.units[0]) and done.is_stranded(done.units[1])
}

test "the end of the shift interrupts a station, which isn't its fault" {
  sim.set_max_delay(0ms)
  speed: Speed = each(1, 60)
  began = Clock.monotonic()
  done = with Stations = FakeStations { hung: ["charger-1", "charger-2"], speed } {
    work(Plan { ..example_plan(), shift: 30m }, tablets(1), speed)
  }

  expect Clock.monotonic() - began == 30m / speed
  expect done.units[0].runs.map(run => run.outcome) == [Outcome.interrupted]
}

test "a step that wouldn't end in time isn't paid for or waited for" {
  sim.set_max_delay(0ms)
  speed: Speed = each(1, 60)
  began = Clock.monotonic()
  done = with Stations = FakeStations { speed } {
    work(Plan { ..example_plan(), shift: 29m }, tablets(1), speed)
  }

  // The charge takes 20 minutes, and the wipe would take 10.
  expect Clock.monotonic() - began == 20m / speed
  expect done.units[0].runs.map(run => run.step) == ["charge"]
}

test "a rest is ten minutes of the shift, from the end of the fault" {
  sim.set_max_delay(0ms)
  speed: Speed = each(1, 60)
  began = Clock.monotonic()
  done = with Stations = FakeStations { hung: ["rig-1"], speed } {
    work(Plan { ..example_plan(), stations: example_plan().stations[1..5] }, tablets(1), speed)
  }

  // After the charge and the wipe, the only rig hangs six times on a test of two minutes.
  expect done.units[0].runs.count(run => run.outcome is :no_answer) == 6
  expect Clock.monotonic() - began == (30m + 6 * 4m + 3 * 10m) / speed + 6 * timer_slack
}

test "a wait is rounded up, or a station would wake too soon and spin" {
  clock = ShiftClock { began: Clock.monotonic(), length: 8h, speed: 7 }
  expect clock.real_time(1us) == 1us and clock.real_time(7s) == 1s
}

type LateTimer {}

LateTimer is Timer {
  fn sleep(self, time: Duration) -> Timer.sleep {
    if tasks.sleep(time + 5s) is :woke { :woke } else { :canceled }
  }

  fn block_core(self, _time: Duration) { panic("nothing blocks the core") }
}

test "a station that wakes too late for its step ends the shift at once"
    with Stations = FakeStations { hung: ["rig-1"] }, Timer = LateTimer {} {
  sim.set_max_delay(0ms)
  began = Clock.monotonic()

  // The rig's rest ends at 52 minutes, which leaves a second to spare for a test of two.
  plan = Plan { ..example_plan(), shift: 54m + 1s, stations: example_plan().stations[1..5] }
  done = work(plan, tablets(1), 1)
  expect done.units[0].runs.count(run => run.outcome is :no_answer) == 3
  expect Clock.monotonic() - began == 52m + 3 * timer_slack + 5s
}

test "a garbled answer is the station's fault" with Stations = FakeStations {} {
  Stations.run.answer_next(:malformed)
  done = work(example_plan(), tablets(1), 1)
  expect done.units[0].runs[0].outcome is :station_error and grades(done) == "A"
}

// It takes three times too long over each job, and can't be stopped.
type StubbornStations {}

StubbornStations is Stations {
  fn run(self, job: Job) -> Stations.run {
    expect Watch.enter(job)
    expect tasks.uncanceled(forever, () => tasks.sleep(job.step.duration * 3)) is :woke
    Watch.leave(job, true)
    :passed
  }
}

test "a station that can't be stopped keeps its tablet until it answers"
    with Stations = StubbornStations {} {
  expect grades(work(example_plan(), tablets(2), 1)) == "A A"
}

test "an empty pallet is done at once" with Stations = FakeStations {} {
  began = Clock.monotonic()
  expect work(example_plan(), [], 1).units.is_empty()
  expect Clock.monotonic() - began < 1s
}

test "in any order of tasks, no station or tablet is in two jobs at once"
    with Stations = FakeStations {} {
  done = simulate(only: [], () => work(example_plan(), tablets(4), 1))
  expect grades(done) == "A B fixable salvage"
}

// A request that's delivered late reaches its station after the bench has given up on it, so here
// jobs can overlap at the fake.
test "whatever fails, a tablet gets its true grade or none"
    with Stations = FakeStations { checks_overlap: false } {
  done = simulate(() => work(example_plan(), tablets(4), 1))
  for at, tablet in Tablet.all {
    :award(grade) = done.units[at].next else continue
    expect grade.name == tablet.grade
    expect grade.outlet is not :resale or Watch.has_passed(tablet.serial, "wipe")
    expect grade.requires.all(step => Watch.has_passed(tablet.serial, step.name))
  }
}
