import sim
import tasks
import ./input { Invalid }
import ./samples { example_plan }

fn stand_ins(script: Str, speed: Speed = 1) -> StandIns {
  parse(script, example_plan(), Set.of(["T1", "T2"]), speed)
}

fn wipe(station: Str, number: Int, serial: Str) -> Stations.run {
  job = Job { station, number, serial, step: samples.step("wipe", 0) }
  tasks.limit_waits(1h, () => Stations.run(job))
}

test "a tablet fails just the steps that the script lists" {
  with Stations = stand_ins(`{"defects": {"T1": ["wipe"], "T2": ["screen"]}}`) {
    expect wipe("wiper-1", 1, "T1") is :failed
    expect wipe("wiper-1", 2, "T2") is :passed
  }
}

test "a fault hits its own station, from its first job to its last" {
  script = `{"faults": [{"station": "wiper-1", "kind": "error", "first_job": 2, "last_job": 3}]}`
  with Stations = stand_ins(script) {
    expect wipe("wiper-1", each(1, 4), "T1") is :passed
    expect wipe("wiper-1", each(2, 3), "T1") is :error
    expect wipe("wiper-2", 2, "T1") is :passed
  }
}

test "a station that hangs for good never answers" {
  with Stations = stand_ins(`{"faults": [{"station": "wiper-1", "kind": "hang"}]}`) {
    expect wipe("wiper-1", each(1, 1000), "T1") is :timed_out | :canceled
  }
}

test "a step takes its time, divided by the speed" {
  sim.set_max_delay(0ms)
  with Stations = stand_ins("\{}", speed: 60) {
    began = Clock.monotonic()
    expect wipe("wiper-1", 1, "T1") is :passed
    expect Clock.monotonic() - began == 1s
  }
}

// A test's own clock only counts whole milliseconds, so this looks at the wait that's asked for.
test "a step that's sped up to a millisecond or two isn't rounded up" {
  with Stations = stand_ins("\{}", speed: 50_000) {
    expect wipe("wiper-1", 1, "T1") is :passed
    expect Timer.sleep.calls.map(call => call.args.time) == [1200us]
  }
}

fn complaint(script: Str) -> Text {
  _ = stand_ins(script) catch Invalid(invalid) { return invalid.message }
  "none"
}

test "mistakes in the script are refused" {
  expect complaint(`{"defects": {"T3": []}}`) == `"T3" has defects, but isn't on the pallet`
  expect complaint(`{"defects": {"T1": ["scren"]}}`)
    == `the tablet "T1" lists "scren", which isn't a step in the plan`
  expect complaint(`{"faults": [{"station": "rig", "kind": "hang"}]}`)
    == `"rig" has a fault, but isn't a station in the plan`
  expect complaint(`{"faults":[{"station":"rig-1","kind":"hang","first_job":2,"last_job":1}]}`)
    == `"faults[0]": last_job can't be before first_job`
}
