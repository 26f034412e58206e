// What a pallet's cells may hold, and what a serial may, on a pallet or in a report.
import server/scenarios { write_file }
import ./command { expect_refusal, expect_report, quiet_inputs, with_files }
import ./plans { Plan, all_pass, one_tablet }
import ./reports {
  graded_kids_tablet, report_json, waiting_for_board, waiting_for_cosmetic, waiting_for_wipe,
}

test "ditto marks that would hide a tablet are refused" with scenarios {
  pallet = "serial,model,note\nT1,pro,cracked\nT2,pro,\"\nT3,pro,\"\nT4,pro,ok\n"
  with_files(Plan {}.to_json(), pallet, all_pass, () => {
    expect_refusal(
      quiet_inputs,
      "pallet: a cell that begins on line 3 has a line break in it (look for a stray quote)",
    )
  })
}

test "a line break in a column's name is refused" with scenarios {
  pallet = "serial,model,\"note\r\nT1,pro,10\"\r\nT2,pro,ok\r\n"
  with_files(Plan {}.to_json(), pallet, all_pass, () => {
    expect_refusal(
      quiet_inputs,
      "pallet: a cell that begins on line 1 has a line break in it (look for a stray quote)",
    )
  })
}

test "other cells may have any character, and a pallet a byte-order mark" with scenarios {
  pallet = "\u{feff}serial,model,note\r\n"
    + "T 1~,pro,\"écran rayé,\u{a0}10\"\" case\"\r\n"
    + "T2,bébé,\"\"\"\"\r\n"
    + "\"T,3\",pro,\"\"\"\"\r\n"
  plan = Plan { values: [("pro", [32000, 24000, 3500]), ("bébé", [3000, 2500, 400])] }
  with_files(plan.to_json(), pallet, all_pass, () => {
    expect_report(speed: 1000, exit_code: 0, """
      T 1~ pro, wiped: A resale 32000c
        charger charge passed 5c
        wiper wipe passed 150c
        rig board passed 250c
        rig cosmetic passed 600c
      T2 bébé, wiped: B resale 2500c
        charger charge passed 5c
        wiper wipe passed 150c
        rig board passed 250c
        dropped cosmetic cannot_repay_cost
      T,3 pro, wiped: A resale 32000c
        charger charge passed 5c
        wiper wipe passed 150c
        rig board passed 250c
        rig cosmetic passed 600c
      """)
  })
}

test "a serial that ends in a no-break space isn't taken for another tablet" with scenarios {
  with_files(Plan {}.to_json(), "serial,model\nT1\u{a0},pro\n", all_pass, () => {
    write_file("earlier", report_json(unfinished: [waiting_for_wipe("T1")]))
    message =
      "the serial \"T1\u{a0}\" has U+00A0 in it, but may only have characters from space to ~"
    expect_refusal("{quiet_inputs} --carry-over earlier", "pallet: {message}")
  })
}

test "a zero-width space is refused even in the row of a tablet that has left" with scenarios {
  leftovers = [waiting_for_cosmetic("T2"), waiting_for_board("T3")]
  printed = report_json([graded_kids_tablet("T\u{200b}1")], leftovers)

  // The JSON may have the character itself, or its escape.
  earlier = each(printed, printed.replace("\u{200b}", `\u200b`))
  with_files(Plan {}.to_json(), "serial,model\nT1,kids\n", all_pass, () => {
    write_file("earlier", earlier)
    expect_refusal(
      "{quiet_inputs} --carry-over earlier",
      "earlier: the serial \"T\u{200b}1\" has U+200B in it, but may only have characters from space to ~",
    )
  })
}

test "a tab at the end of a serial is refused with its code" with scenarios {
  with_files(Plan {}.to_json(), "serial,model\nT1\t,pro\n", all_pass, () => {
    message = "the serial \"T1\t\" has U+0009 in it, but may only have characters from space to ~"
    expect_refusal(quiet_inputs, "pallet: {message}")
  })
}

test "a serial that ends in a space is refused in a report" with scenarios {
  with_files(Plan {}.to_json(), one_tablet, all_pass, () => {
    write_file("earlier", report_json(unfinished: [waiting_for_wipe("T1 ")]))
    expect_refusal("{quiet_inputs} --carry-over earlier", `earlier: "T1 " can't be a serial`)
  })
}
