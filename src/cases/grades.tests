// Which tests a tablet gets, and which grade.
import server/scenarios { run_command }
import ./command { grades, inputs, read_report, with_files }

test "the example is graded in spite of its faults" with scenarios {
  with_files(() => {
    ended = run_command("{inputs} --speed {each(1, 3600)}")
    expect ended.exit_code == 0
    expect grades(read_report(ended.stdout))
      == "P-1001=A P-1002=B P-1003=fixable P-1004=salvage P-1005=salvage K-2001=B K-2002=salvage"
  })
}
