// The command's options, exit codes and output. The tests of its other rules are in cases/, with a
// file for each subject.
import server/scenarios { run_command, start_command, write_file }
import ./cases/command {
  example_script, expect_refusal, inputs, quiet_inputs, read_report, with_files,
}
import ./cases/plans { Plan, all_pass, example_with_shift, no_tablets }
import ./cases/reports { report_json, waiting_for_wipe }

test "a mistake in the input names its file" with scenarios {
  with_files(() => {
    expect_refusal("plan pallet nowhere", "nowhere: no such file or folder")
    expect run_command("{inputs} --speed 0").exit_code == 2

    write_file("pallet", "serial,model\na,slab\n")
    expect_refusal(inputs, `pallet: "a" is a "slab", which has no values in the plan`)
  })
}

test "a report that nobody reads is an error" with scenarios {
  with_files(() => {
    process = start_command(inputs)
    process.close_output()
    expect process.wait_for_exit(8h) == 3
  })
}

test "progress and a summary go to standard error, unless it's told to be quiet" with scenarios {
  pallet = "serial,model\na,slate-pro\n"
  script = `{"defects": {"a": ["wipe", "battery"]}}`
  with_files(pallet: pallet, script: script, () => {
    lines = run_command(inputs).stderr.lines().map(line => copy line)
    expect lines.size == 6
    expect lines[0].starts_with("0:20:00 charger-") and lines[0].ends_with(": a charge passed")
    expect lines[3..].join("\n") == """
      0:32:00 a is graded salvage
      0 for resale, 0 for repair, 1 for parts, 0 unfinished
      the graded tablets are worth 3500 cents, and the shift cost 195
      """
    expect run_command("{inputs} --quiet").stderr == ""
  })
}

test "a second report to carry over is refused" with scenarios {
  with_files(Plan {}.to_json(), no_tablets, all_pass, () => {
    write_file("a", report_json(unfinished: [waiting_for_wipe("A1")]))
    write_file("b", report_json(unfinished: [waiting_for_wipe("B1")]))
    expect_refusal(
      "{quiet_inputs} --carry-over=a --carry-over b",
      "--carry-over can be given only once",
    )
  })
}

// Each report has one unfinished tablet, whose serial is the file's name.
type ReportName = a | b
data Mention { report: ReportName, is_joined: Bool, comes_first: Bool }
type Mentions = List<Mention> where it.size <= 3

test "no report that's named is passed over" (mentions: Mentions) with scenarios {
  with_files(plan: example_with_shift(1300), script: all_pass, () => {
    for name in ReportName.all {
      write_file("pallet", "serial,model\n{name},slate-pro\n")
      write_file("{name}", run_command(inputs).stdout)
    }

    var command = copy inputs
    for mention in mentions {
      option = "--carry-over{if mention.is_joined { "=" } else { " " }}{mention.report}"
      command = if mention.comes_first { "{option} {command}" } else { "{command} {option}" }
    }

    write_file("pallet", no_tablets)
    ended = run_command(command)
    if ended.exit_code == 2 {
      expect mentions.size > 1 and ended.stdout == "" and ended.stderr.contains("--carry-over")
    } else {
      expect read_report(ended.stdout).unfinished.map(row => copy row.serial)
        == mentions.map(mention => "{mention.report}")
    }
  })
}

test "a file whose name looks like the option isn't a second report" with scenarios {
  with_files(() => {
    write_file("--carry-over", run_command(inputs).stdout)
    write_file("--carry-over=", example_script)
    expect run_command("--carry-over=--carry-over plan pallet -- --carry-over=").exit_code == 0
  })
}

test "any other option may be repeated, and its last value counts" with scenarios {
  with_files(() => {
    began = Clock.monotonic()
    expect run_command("{inputs} --speed 1 --quiet --speed=3600 --quiet").exit_code == 0
    expect Clock.monotonic() - began < 10s
  })
}
