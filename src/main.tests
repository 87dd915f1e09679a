// These tests run the real main on a simulated machine.
import json
import server/scenarios { CommandResult, run_command, start_command, write_file }
import ./job { Flaw, Layer, Millimeters, Part, Roll, Stack }
import ./model { Sketch }
import ./old_writer { Damaged, OldPrinter, OldWriter }

const shirts_job: Str = embed "../examples/shirts.json"
const simple_job: Str = embed "../examples/simple.json"
const simple_tickets: Str = embed "../examples/simple.tickets"  // The old printer wrote these.

fn with_tool(scene: fn()) {
  scenarios.run(
    main,
    autostart: false,
    files: [("simple", simple_job), ("shirts", shirts_job)],
    scene,
  )
}

fn refused(exit_code: u8, message: Str) -> CommandResult {
  CommandResult { exit_code, stderr: "tickets: {message}\n" }
}

test "a job's tickets are printed" with scenarios {
  with_tool(() => {
    expect run_command("print simple") == CommandResult { stdout: simple_tickets }
  })
}

test "the cutter is told of recuts, holds and flaws that touch nothing" with scenarios {
  with_tool(() => {
    printed = run_command("print shirts")
    expect printed.exit_code == 0 and printed.stdout.count("| CUT ") == 23
    expect printed.stderr.lines() == [
      "bundle 1: recut 01-005-01 FRONT from 720 mm of R-101",
      "bundle 8: recut 02-009-02 BACK from 770 mm of R-102",
      "bundle 5: HOLD, too little of shade B to recut 01-023-02 BACK",
      "layer 16: the flaw at 100 mm along and 1200 mm across touches no piece",
    ]
  })
}

test "a print whose notices were lost fails" with scenarios {
  with_tool(() => {
    tickets = run_command("print shirts").stdout
    Stderr.write.answer_next(:failed(each(:full, :closed, :other)))
    printed = run_command("print shirts")
    expect printed.exit_code == 3 and printed.stdout == tickets
    expect printed.stderr.starts_with(`tickets: the output is incomplete: "standard error": `)
  })
}

test "a job that can't be read is refused" with scenarios {
  with_tool(() => {
    expect run_command("print x") == refused(2, `"x": no such file or folder`)
    write_file("bad", simple_job.replace("14", "0"))
    expect run_command("print bad") == refused(2, `bad: "layers[0].count": must be 1 to 999`)
  })
}

test "nothing is printed if the old parser reads something else" with scenarios {
  with_tool(() => {
    OldWriter.parse.answer_next([])
    expect run_command("print simple")
      == refused(1, "the old parser misread a ticket, so none were printed")
  })
}

test "nothing is printed if the old parser refuses a ticket in a later batch" with scenarios {
  with_tool(() => {
    write_file(
      "long",
      simple_job.replace("14", "501").replace(`"bundle_size": 12`, `"bundle_size": 1`),
    )
    tickets = run_command("print long").stdout
    expect tickets.count("| CUT ") == 1002

    OldWriter.parse.answer_next(OldWriter.parse(tickets[..tickets.size / 1002 * 1000]))
    OldWriter.parse.answer_next(Damaged { line: 1, reason: "smudged" })
    expect run_command("print long")
      == refused(1, "the old parser misread a ticket, so none were printed")
  })
}

test "a difference from the old printer is shown, and fails the comparison" with scenarios {
  with_tool(() => {
    first = simple_tickets[..simple_tickets.size / 4]
    OldPrinter.next.answer_next(copy first.replace("TEE", "TOP").bytes)
    expect run_command("compare simple") == CommandResult {
      exit_code: 1,
      stdout: "The old printer:\n{first.replace("TEE", "TOP")}This command:\n{first}",
      stderr: "tickets: ticket 1 differs\n",
    }
  })
}

test "a simple job is compared with the old printer" with scenarios {
  with_tool(() => {
    expect run_command("compare simple")
      == CommandResult { stdout: "same bytes as the old printer: 4 tickets\n" }
    expect run_command("compare shirts")
      == refused(2, "the old printer can't print this job: its layers come from more than one roll")
  })
}

test "printed tickets are traced back to their rolls" with scenarios {
  with_tool(() => {
    expect run_command("trace -", input: run_command("print shirts").stdout) == CommandResult {
      stdout: """
        cut C1042, roll R-101, shade A: 55 pieces, in bundles 1-2, 7-8
          bundle 1, M FRONT, layer 5: REPLACES 01-005-01 OF R-101
        cut C1042, roll R-102, shade A: 25 pieces, in bundles 3, 8-9
          bundle 8, L BACK, layer 9: REPLACES 02-009-02 OF R-101
        cut C1042, roll R-205, shade B: 31 pieces, in bundles 4-6, 10
          bundle 5, M FRONT, layer 23: HOLD: GARMENT INCOMPLETE

        """,
    }
  })
}

test "tickets are checked against their job" with scenarios {
  with_tool(() => {
    checked = run_command("trace - --job shirts", input: run_command("print shirts").stdout)
    expect checked.exit_code == 0 and checked.stdout.ends_with("the tickets agree with the job\n")

    three_of_four = simple_tickets[..simple_tickets.size / 4 * 3]
    expect run_command("trace - --job simple", input: three_of_four) == CommandResult {
      exit_code: 1,
      stdout: """
        cut C1041, roll R-100, shade A: 26 pieces, in bundles 1-2
        problem: 01-013-02 is on no ticket
        problem: 01-014-02 is on no ticket

        """,
      stderr: "tickets: the tickets don't agree with the job\n",
    }
  })
}

test "a hold doesn't agree with a job that has the cloth for a recut" with scenarios {
  with_tool(() => {
    flaw = `"flaws": [{"layer": 3, "along": [10, 20], "across": [10, 20]}], "sizes"`
    flawed = simple_job.replace(`"sizes"`, flaw)
    write_file("short", flawed)
    write_file("ample", flawed.replace(`"shade": "A"`, `"shade": "A", "spare": 9000`))
    tickets = run_command("print short").stdout
    expect run_command("trace - --job short", input: tickets).exit_code == 0
    expect run_command("trace - --job ample", input: tickets) == CommandResult {
      exit_code: 1,
      stdout: """
        cut C1041, roll R-100, shade A: 27 pieces, in bundles 1-3
          bundle 2, M BACK, layer 3: HOLD: GARMENT INCOMPLETE
        problem: stack 1, layer 3 is held, though there is cloth to complete it

        """,
      stderr: "tickets: the tickets don't agree with the job\n",
    }
  })
}

test "no tickets agree with a job that has none, and are refused for any other" with scenarios {
  with_tool(() => {
    flaw = `"flaws": [{"layer": 1, "along": [10, 20], "across": [0, 1100]}], "sizes"`
    write_file("ruined", simple_job.replace("14", "1").replace(`"sizes"`, flaw))
    printed = run_command("print ruined")
    expect printed.exit_code == 0 and printed.stdout == ""
    expect run_command("trace - --job ruined", input: "")
      == CommandResult { stdout: "the tickets agree with the job\n" }
    expect run_command("trace - --job simple", input: "")
      == refused(2, "-: line 1: there are no tickets")
  })
}

fn record_of(job: Job) -> Text {
  var layers = List<Text>(), flaws = List<Text>()
  for at, layer in job.layers {
    layers.push("\{\"roll\": {json.encode(job.rolls[layer.roll].id)}, \"count\": 1}")
    for flaw in layer.flaws {
      flaws.push("""
        \{"layer": {at + 1}, "along": {json.encode(flaw.along)}, "across": {json.encode(flaw.across)}}
        """)
    }
  }

  """
    \{
      "cut": "{job.cut}", "style": "{job.style}", "bundle_size": {job.bundle_size},
      "rolls": {json.encode(job.rolls)}, "sizes": {json.encode(job.stacks)},
      "layers": [{layers.join(", ")}], "flaws": [{flaws.join(", ")}]
    }
    """
}

test "any job's record is printed, and traced back to it" (sketch: Sketch) with scenarios {
  job = sketch.job()
  with_tool(() => {
    write_file("job", record_of(job))
    printed = run_command("print job")
    expect printed.exit_code == 0
    expect OldWriter.parse(printed.stdout) == model.expected_tickets(job)

    checked = run_command("trace - --job job", input: printed.stdout)
    expect checked.exit_code == 0 and checked.stdout.ends_with("the tickets agree with the job\n")
  })
}

test "tickets are read with either line ending, and across batches" with scenarios {
  with_tool(() => {
    write_file("tickets", simple_tickets.replace("\n", each("\n", "\r\n")).repeat(250))
    expect run_command("trace tickets").stdout
      == "cut C1041, roll R-100, shade A: 7,000 pieces, in bundles 1-2\n"
  })
}

test "a damaged ticket is refused by its line" with scenarios {
  with_tool(() => {
    write_file("tickets", simple_tickets.repeat(251) + simple_tickets.replace("R-100", "R-200"))
    expect run_command("trace tickets")
      == refused(2, "tickets: line 8033: the ticket's check number is wrong")
    expect run_command("trace -", input: simple_tickets[..47 * 10])
      == refused(2, "-: line 9: the ticket is cut short")
    expect run_command("trace -", input: "") == refused(2, "-: line 1: there are no tickets")
    expect run_command("trace x") == refused(2, `"x": no such file or folder`)
  })
}

test "a reader that goes away ends the tool with 141" with scenarios {
  with_tool(() => {
    process = start_command("print simple")
    process.close_output()
    expect process.wait_for_exit(1m) == 141
  })
}

// Six layers of one size from R1, in bundles of four. `fronts` and `backs` are the flawed layers.
fn tees(spare: Millimeters, fronts: [Int] = [], backs: [Int] = [], second: Roll? = none) -> Text {
  var layers = List.filled(6, Layer { roll: 0 })
  for layer in fronts {
    layers[layer - 1].flaws.push(Flaw { along: (100, 110), across: (100, 110) })
  }

  for layer in backs {
    layers[layer - 1].flaws.push(Flaw { along: (100, 110), across: (700, 710) })
  }

  var rolls: List<Roll> = [Roll { id: "R1", shade: "A", spare }]
  if second is some(roll) { rolls.push(roll) }
  parts: List<Part> = [
    Part { name: "FRONT", along: (0, 720), across: (0, 540) },
    Part { name: "BACK", along: (0, 740), across: (560, 1100) },
  ]

  record_of(Job {
    cut: "C7",
    style: "TEE",
    bundle_size: 4,
    rolls,
    layers,
    stacks: [Stack { size: "M", parts }],
  })
}

// These tickets were printed before bundles were evened out, and amending has to keep their
// bundles.
fn printed_for(record: Str) -> Text {
  model.uneven_tickets(job_file.read_job(record)).map(each => each.printed()).join("")
}

// Leaves the record in the file "job".
fn amend_for(record: Str, tickets: Str, options: Str = "") -> CommandResult {
  write_file("job", record)
  write_file("tickets", tickets)
  run_command("amend job tickets {options}".trim())
}

// Returns a line for each ticket of a command that succeeded.
fn summary(done: CommandResult) -> List<Text> {
  if done.exit_code != 0 { panic("{done.stderr}") }
  OldWriter.parse(done.stdout).map(each => {
    line =
      "{each.bundle} {each.part_name} {each.first_layer}-{each.last_layer} {each.roll} {each.note}"
    copy line.trim()
  })
}

test "only the new tickets are printed with --new, and the notices are the same" with scenarios {
  with_tool(() => {
    tickets = printed_for(tees(720))
    amended = amend_for(tees(720, fronts: [2]), tickets, "--new")
    expect summary(amended)
      == ["1 FRONT 1-1 R1", "1 FRONT 2-2 R1 REPLACES 01-002-01 OF R1", "1 FRONT 3-4 R1"]
    expect amended.stderr.lines()
      == ["pull bundle 1, M FRONT, layers 1-4", "bundle 1: recut 01-002-01 FRONT from 720 mm of R1"]
    expect run_command("amend job tickets")
      == CommandResult { ..amended, stdout: amended.stdout + tickets[tickets.size / 4..] }
  })
}

test "a new flaw doesn't take cloth that's already cut" with scenarios {
  with_tool(() => {
    record = tees(720, fronts: [5, 2], second: Roll { id: "R2", shade: "B", spare: 5000 })
    amended = amend_for(record, printed_for(tees(720, fronts: [5])))
    expect amended.stderr.contains("bundle 1: move layer 2 to bundle 3\n")
    expect summary(amended) == [
      "1 FRONT 1-1 R1",
      "1 FRONT 3-4 R1",
      "1 BACK 1-1 R1",
      "1 BACK 3-4 R1",
      "2 FRONT 5-5 R1 REPLACES 01-005-01 OF R1",
      "2 FRONT 6-6 R1",
      "2 BACK 5-6 R1",
      "3 BACK 2-2 R1 HOLD: GARMENT INCOMPLETE",
    ]
  })
}

test "a new roll releases a held bundle, which keeps its number" with scenarios {
  with_tool(() => {
    tickets = printed_for(tees(0, backs: [2]))
    write_file("job", tees(0, backs: [2], second: Roll { id: "R2", shade: "A", spare: 740 }))
    amended = run_command("amend job - --new", input: tickets)
    expect summary(amended) == ["2 FRONT 2-2 R1", "2 BACK 2-2 R2 REPLACES 01-002-02 OF R1"]
    expect amended.stderr.contains("bundle 2: recut 01-002-02 BACK from 740 mm of R2\n")
  })
}

test "a garment with a replacement is held, traced and released" with scenarios {
  with_tool(() => {
    held = amend_for(tees(720, fronts: [2], backs: [2]), printed_for(tees(720, fronts: [2])))
    expect held.stderr.ends_with("bundle 3: HOLD, too little of shade A to recut 01-002-02 BACK\n")
    expect summary(held) == [
      "1 FRONT 1-1 R1",
      "1 FRONT 3-4 R1",
      "1 BACK 1-1 R1",
      "1 BACK 3-4 R1",
      "2 FRONT 5-6 R1",
      "2 BACK 5-6 R1",
      "3 FRONT 2-2 R1 HOLD REPL 01-002-01 OF R1",
    ]

    expect run_command("trace - --job job", input: held.stdout) == CommandResult {
      stdout: """
        cut C7, roll R1, shade A: 11 pieces, in bundles 1-3
          bundle 3, M FRONT, layer 2: HOLD REPL 01-002-01 OF R1
        the tickets agree with the job

        """,
    }

    released = amend_for(tees(1460, fronts: [2], backs: [2]), held.stdout, "--new")
    expect summary(released)
      == ["3 FRONT 2-2 R1 REPLACES 01-002-01 OF R1", "3 BACK 2-2 R1 REPLACES 01-002-02 OF R1"]
    expect released.stderr.lines()
      == ["pull bundle 3, M FRONT, layer 2", "bundle 3: recut 01-002-02 BACK from 740 mm of R1"]
  })
}

test "new bundles are numbered on from the highest, by their lowest layer" with scenarios {
  with_tool(() => {
    record =
      tees(0, fronts: [1, 3, 4], backs: [1], second: Roll { id: "R2", shade: "A", spare: 2180 })
    amended = amend_for(record, printed_for(tees(0, fronts: [1, 3, 4], backs: [1])))
    expect amended.stderr.contains("bundle 3: move layer 3 to bundle 6\n")
    expect summary(amended) == [
      "2 FRONT 2-2 R1",
      "2 BACK 2-2 R1",
      "3 BACK 4-4 R1 HOLD: GARMENT INCOMPLETE",
      "4 FRONT 5-6 R1",
      "4 BACK 5-6 R1",
      "5 FRONT 1-1 R2 REPLACES 01-001-01 OF R1",
      "5 BACK 1-1 R2 REPLACES 01-001-02 OF R1",
      "6 FRONT 3-3 R2 REPLACES 01-003-01 OF R1",
      "6 BACK 3-3 R1",
    ]
  })
}

test "tickets that further flaws and cloth don't explain are refused" with scenarios {
  with_tool(() => {
    expect amend_for(tees(720, backs: [6]), printed_for(tees(720, fronts: [2]))) == CommandResult {
      exit_code: 1,
      stderr: """
        problem: bundle 1, M FRONT, layer 2: 01-002-01 is replaced, but isn't flawed
        tickets: the tickets don't agree with the job

        """,
    }

    withdrawn = amend_for(tees(720), printed_for(tees(720, fronts: [2])))
    expect withdrawn.exit_code == 1
      and withdrawn.stdout == ""
      and withdrawn.stderr.contains("01-002-01")

    foreign = amend_for(tees(720), simple_tickets)
    expect foreign.exit_code == 1 and foreign.stderr.count("isn't for this job") == 4
  })
}

test "an empty file is amended as a set of no tickets" with scenarios {
  with_tool(() => {
    lost = amend_for(tees(0), "")
    expect lost.exit_code == 1 and lost.stdout == "" and lost.stderr.count("is on no ticket") == 12

    all: List<Int> = [1, 2, 3, 4, 5, 6]
    ruined = amend_for(tees(0, fronts: all, backs: all), "")
    expect summary(ruined).is_empty() and ruined.stderr.count("no bundle: HOLD") == 6
    expect summary(amend_for(tees(1460, fronts: all, backs: all), ""))
      == ["1 FRONT 1-1 R1 REPLACES 01-001-01 OF R1", "1 BACK 1-1 R1 REPLACES 01-001-02 OF R1"]
  })
}

test "amending is refused if a new bundle would pass the last number" with scenarios {
  with_tool(() => {
    var tickets = OldWriter.parse(printed_for(tees(0)))
    for edit ticket in tickets { ticket.bundle += 99_997 }
    text = tickets.map(each => each.printed()).join("")
    expect amend_for(tees(0), text) == CommandResult { stdout: text }
    expect amend_for(tees(0, fronts: [1]), text)
      == refused(2, "a new bundle's number would pass 99999")
  })
}

test "amending fails for damaged tickets, a misread ticket or lost notices" with scenarios {
  with_tool(() => {
    tickets = printed_for(tees(0))
    record = tees(0, fronts: [1])
    expect amend_for(record, tickets[..47 * 10])
      == refused(2, "tickets: line 9: the ticket is cut short")

    OldWriter.parse.answer_next(OldWriter.parse(tickets))
    OldWriter.parse.answer_next([])
    expect amend_for(record, tickets, each("", "--new"))
      == refused(1, "the old parser misread a ticket, so none were printed")

    Stderr.write.answer_next(:failed(:full))
    expect amend_for(record, tickets).exit_code == 3
  })
}
