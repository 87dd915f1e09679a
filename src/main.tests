// These tests run the real main on a simulated machine.
import json
import server/scenarios { CommandResult, run_command, start_command, write_file }
import ./model { Sketch }
import ./old_writer { Damaged, OldPrinter, OldWriter }

const shirts_job: Str = embed "../examples/shirts.json"
const simple_job: Str = embed "../examples/simple.json"
const simple_tickets: Str = embed "../examples/simple.tickets"  // The old printer wrote these.

fn with_tool(scene: fn()) {
  scenarios.run(
    main,
    autostart: false,
    files: [("simple", simple_job), ("shirts", shirts_job)],
    scene,
  )
}

fn refused(exit_code: u8, message: Str) -> CommandResult {
  CommandResult { exit_code, stderr: "tickets: {message}\n" }
}

test "a job's tickets are printed" with scenarios {
  with_tool(() => {
    expect run_command("print simple") == CommandResult { stdout: simple_tickets }
  })
}

test "the cutter is told of recuts, holds and flaws that touch nothing" with scenarios {
  with_tool(() => {
    printed = run_command("print shirts")
    expect printed.exit_code == 0 and printed.stdout.count("| CUT ") == 23
    expect printed.stderr.lines() == [
      "bundle 1: recut 01-005-01 FRONT from 720 mm of R-101",
      "bundle 7: recut 02-009-02 BACK from 770 mm of R-102",
      "bundle 5: HOLD, too little of shade B to recut 01-023-02 BACK",
      "layer 16: the flaw at 100 mm along and 1200 mm across touches no piece",
    ]
  })
}

test "a print whose notices were lost fails" with scenarios {
  with_tool(() => {
    tickets = run_command("print shirts").stdout
    Stderr.write.answer_next(:failed(each(:full, :closed, :other)))
    printed = run_command("print shirts")
    expect printed.exit_code == 3 and printed.stdout == tickets
    expect printed.stderr.starts_with(`tickets: the output is incomplete: "standard error": `)
  })
}

test "a job that can't be read is refused" with scenarios {
  with_tool(() => {
    expect run_command("print x") == refused(2, `"x": no such file or folder`)
    write_file("bad", simple_job.replace("14", "0"))
    expect run_command("print bad") == refused(2, `bad: "layers[0].count": must be 1 to 999`)
  })
}

test "nothing is printed if the old parser reads something else" with scenarios {
  with_tool(() => {
    OldWriter.parse.answer_next([])
    expect run_command("print simple")
      == refused(1, "the old parser misread a ticket, so none were printed")
  })
}

test "nothing is printed if the old parser refuses a ticket in a later batch" with scenarios {
  with_tool(() => {
    write_file(
      "long",
      simple_job.replace("14", "501").replace(`"bundle_size": 12`, `"bundle_size": 1`),
    )
    tickets = run_command("print long").stdout
    expect tickets.count("| CUT ") == 1002

    OldWriter.parse.answer_next(OldWriter.parse(tickets[..tickets.size / 1002 * 1000]))
    OldWriter.parse.answer_next(Damaged { line: 1, reason: "smudged" })
    expect run_command("print long")
      == refused(1, "the old parser misread a ticket, so none were printed")
  })
}

test "a difference from the old printer is shown, and fails the comparison" with scenarios {
  with_tool(() => {
    first = simple_tickets[..simple_tickets.size / 4]
    OldPrinter.next.answer_next(copy first.replace("TEE", "TOP").bytes)
    expect run_command("compare simple") == CommandResult {
      exit_code: 1,
      stdout: "The old printer:\n{first.replace("TEE", "TOP")}This command:\n{first}",
      stderr: "tickets: ticket 1 differs\n",
    }
  })
}

test "a simple job is compared with the old printer" with scenarios {
  with_tool(() => {
    expect run_command("compare simple")
      == CommandResult { stdout: "same bytes as the old printer: 4 tickets\n" }
    expect run_command("compare shirts")
      == refused(2, "the old printer can't print this job: its layers come from more than one roll")
  })
}

test "printed tickets are traced back to their rolls" with scenarios {
  with_tool(() => {
    expect run_command("trace -", input: run_command("print shirts").stdout) == CommandResult {
      stdout: """
        cut C1042, roll R-101, shade A: 55 pieces, in bundles 1-2, 7-8
          bundle 1, M FRONT, layer 5: REPLACES 01-005-01 OF R-101
        cut C1042, roll R-102, shade A: 25 pieces, in bundles 3, 7, 9
          bundle 7, L BACK, layer 9: REPLACES 02-009-02 OF R-101
        cut C1042, roll R-205, shade B: 31 pieces, in bundles 4-6, 10
          bundle 5, M FRONT, layer 23: HOLD: GARMENT INCOMPLETE

        """,
    }
  })
}

test "tickets are checked against their job" with scenarios {
  with_tool(() => {
    checked = run_command("trace - --job shirts", input: run_command("print shirts").stdout)
    expect checked.exit_code == 0 and checked.stdout.ends_with("the tickets agree with the job\n")

    three_of_four = simple_tickets[..simple_tickets.size / 4 * 3]
    expect run_command("trace - --job simple", input: three_of_four) == CommandResult {
      exit_code: 1,
      stdout: """
        cut C1041, roll R-100, shade A: 26 pieces, in bundles 1-2
        problem: 01-013-02 is on no ticket
        problem: 01-014-02 is on no ticket

        """,
      stderr: "tickets: the tickets don't agree with the job\n",
    }
  })
}

test "a hold doesn't agree with a job that has the cloth for a recut" with scenarios {
  with_tool(() => {
    flaw = `"flaws": [{"layer": 3, "along": [10, 20], "across": [10, 20]}], "sizes"`
    flawed = simple_job.replace(`"sizes"`, flaw)
    write_file("short", flawed)
    write_file("ample", flawed.replace(`"shade": "A"`, `"shade": "A", "spare": 9000`))
    tickets = run_command("print short").stdout
    expect run_command("trace - --job short", input: tickets).exit_code == 0
    expect run_command("trace - --job ample", input: tickets) == CommandResult {
      exit_code: 1,
      stdout: """
        cut C1041, roll R-100, shade A: 27 pieces, in bundles 1-3
          bundle 2, M BACK, layer 3: HOLD: GARMENT INCOMPLETE
        problem: stack 1, layer 3 is held, though there is cloth to complete it

        """,
      stderr: "tickets: the tickets don't agree with the job\n",
    }
  })
}

test "no tickets agree with a job that has none, and are refused for any other" with scenarios {
  with_tool(() => {
    flaw = `"flaws": [{"layer": 1, "along": [10, 20], "across": [0, 1100]}], "sizes"`
    write_file("ruined", simple_job.replace("14", "1").replace(`"sizes"`, flaw))
    printed = run_command("print ruined")
    expect printed.exit_code == 0 and printed.stdout == ""
    expect run_command("trace - --job ruined", input: "")
      == CommandResult { stdout: "the tickets agree with the job\n" }
    expect run_command("trace - --job simple", input: "")
      == refused(2, "-: line 1: there are no tickets")
  })
}

fn record_of(job: Job) -> Text {
  var layers = List<Text>(), flaws = List<Text>()
  for at, layer in job.layers {
    layers.push("\{\"roll\": {json.encode(job.rolls[layer.roll].id)}, \"count\": 1}")
    for flaw in layer.flaws {
      flaws.push("""
        \{"layer": {at + 1}, "along": {json.encode(flaw.along)}, "across": {json.encode(flaw.across)}}
        """)
    }
  }

  """
    \{
      "cut": "{job.cut}", "style": "{job.style}", "bundle_size": {job.bundle_size},
      "rolls": {json.encode(job.rolls)}, "sizes": {json.encode(job.stacks)},
      "layers": [{layers.join(", ")}], "flaws": [{flaws.join(", ")}]
    }
    """
}

test "any job's record is printed, and traced back to it" (sketch: Sketch) with scenarios {
  job = sketch.job()
  with_tool(() => {
    write_file("job", record_of(job))
    printed = run_command("print job")
    expect printed.exit_code == 0
    expect OldWriter.parse(printed.stdout) == model.expected_tickets(job)

    checked = run_command("trace - --job job", input: printed.stdout)
    expect checked.exit_code == 0 and checked.stdout.ends_with("the tickets agree with the job\n")
  })
}

test "tickets are read with either line ending, and across batches" with scenarios {
  with_tool(() => {
    write_file("tickets", simple_tickets.replace("\n", each("\n", "\r\n")).repeat(250))
    expect run_command("trace tickets").stdout
      == "cut C1041, roll R-100, shade A: 7,000 pieces, in bundles 1-2\n"
  })
}

test "a damaged ticket is refused by its line" with scenarios {
  with_tool(() => {
    write_file("tickets", simple_tickets.repeat(251) + simple_tickets.replace("R-100", "R-200"))
    expect run_command("trace tickets")
      == refused(2, "tickets: line 8033: the ticket's check number is wrong")
    expect run_command("trace -", input: simple_tickets[..47 * 10])
      == refused(2, "-: line 9: the ticket is cut short")
    expect run_command("trace -", input: "") == refused(2, "-: line 1: there are no tickets")
    expect run_command("trace x") == refused(2, `"x": no such file or folder`)
  })
}

test "a reader that goes away ends the tool with 141" with scenarios {
  with_tool(() => {
    process = start_command("print simple")
    process.close_output()
    expect process.wait_for_exit(1m) == 141
  })
}
