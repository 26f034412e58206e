// Stand-in stations, which act out a script of what's wrong with the tablets and with themselves.
// The bench never sees the script, and learns only what a station answers.
import json { Json }
import ./bench { Job }
import ./input { refuse }
import ./plan { Plan }
import ./shift { Speed, Stations }

// `defects` gives the steps that a tablet fails, by its serial.
data Script is Json { defects: Map<Text, List<Text>> = Map(), faults: List<Fault> = [] }

type FaultKind = error | hang
type JobNumber = Int where 1 <= it

// With no `last_job`, the station never recovers.
data Fault { station: Text, kind: FaultKind, first_job: JobNumber = 1, last_job: JobNumber? }
  where first_job <= (last_job else first_job), "last_job can't be before first_job"

fn Fault.hits(self, job: Job) -> Bool {
  job.station == @station and @first_job <= job.number <= (@last_job else job.number)
}

pub type StandIns { script: Script, speed: Speed }

// A misspelled name is refused, since it would otherwise make a broken tablet pass. `serials` is
// those on the pallet or in the carried report.
pub fn parse(text: [u8], plan: Plan, serials: Set<Text>, speed: Speed) -> StandIns {
  script = json.decode_strict<Script>(text) catch e { refuse("{e}") }
  for serial, steps in script.defects {
    if not serials.has(serial) { refuse("\"{serial}\" has defects, but isn't on the pallet") }
    plan.check_step_names("the tablet \"{serial}\"", steps)
  }

  for fault in script.faults {
    if not plan.stations.any(station => station.name == fault.station) {
      refuse("\"{fault.station}\" has a fault, but isn't a station in the plan")
    }
  }

  StandIns { script, speed }
}

pub StandIns is Stations {
  fn run(self, job: Job) -> Stations.run {
    fault = @script.faults.first_where(fault => fault.hits(job))?.kind
    time = if fault == :hang { forever } else { job.step.duration / @speed }
    if Timer.sleep(time) is :timed_out | :canceled { return :canceled }
    if fault is not none { return :error }

    is_defect = @script.defects.get(job.serial) is some(steps) and steps.has(job.step.name)
    if is_defect { :failed } else { :passed }
  }
}
