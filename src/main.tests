// These tests run the real main on a simulated machine.
import server/scenarios { CommandResult, run_command, start_command, write_file }
import ./old_writer { OldWriter }

const shirts_job: Str = embed "../examples/shirts.json"
const simple_job: Str = embed "../examples/simple.json"
const simple_tickets: Str = embed "../examples/simple.tickets"  // The old printer wrote these.

fn with_tool(scene: fn()) {
  scenarios.run(
    main,
    autostart: false,
    files: [("simple", simple_job), ("shirts", shirts_job)],
    scene,
  )
}

fn refused(exit_code: u8, message: Str) -> CommandResult {
  CommandResult { exit_code, stderr: "tickets: {message}\n" }
}

test "a job's tickets are printed" with scenarios {
  with_tool(() => {
    expect run_command("print simple") == CommandResult { stdout: simple_tickets }
  })
}

test "the cutter is told of recuts, holds and flaws that touch nothing" with scenarios {
  with_tool(() => {
    printed = run_command("print shirts")
    expect printed.exit_code == 0 and printed.stdout.count("| CUT ") == 23
    expect printed.stderr.lines() == [
      "bundle 1: recut 01-005-01 FRONT from 720 mm of R-101",
      "bundle 7: recut 02-009-02 BACK from 770 mm of R-102",
      "bundle 5: HOLD, too little of shade B to recut 01-023-02 BACK",
      "layer 16: the flaw at 100 mm along and 1200 mm across touches no piece",
    ]
  })
}

test "a job that can't be read is refused" with scenarios {
  with_tool(() => {
    expect run_command("print x") == refused(2, `"x": no such file or folder`)
    write_file("bad", simple_job.replace("14", "0"))
    expect run_command("print bad") == refused(2, `bad: "layers[0].count": must be 1 to 999`)
  })
}

test "nothing is printed if the old parser reads something else" with scenarios {
  with_tool(() => {
    OldWriter.parse.answer_next([])
    expect run_command("print simple")
      == refused(1, "the old parser misread a ticket, so none were printed")
  })
}

test "a simple job is compared with the old printer" with scenarios {
  with_tool(() => {
    expect run_command("compare simple")
      == CommandResult { stdout: "same bytes as the old printer: 4 tickets\n" }
    expect run_command("compare shirts")
      == refused(2, "the old printer can't print this job: its layers come from more than one roll")
  })
}

test "a reader that goes away ends the tool with 141" with scenarios {
  with_tool(() => {
    process = start_command("print simple")
    process.close_output()
    expect process.wait_for_exit(1m) == 141
  })
}
