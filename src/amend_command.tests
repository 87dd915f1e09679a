// Runs `amend` from start to finish.
import server/scenarios { CommandResult, run_command, write_file }
import ./helpers { summary }
import ./job { Job }
import ./main { as_file, refused, run_on, simple_tickets, tickets_in, with_tool }
import ./old_writer { OldWriter }
import ./print_model
import ./samples { add_flaws, back, from_r1, from_r3, front, fronts_only, job_of }
import ./ticket { Ticket }

fn amend_for(job: Job, tickets: Str, options: Str = "") -> CommandResult {
  write_file("tickets", tickets)
  run_on(job, "amend job tickets {options}".trim())
}

fn as_printed(job: Job) -> Text { as_file(print_model.tickets_from_print(job)) }

// Tickets from before bundles were evened out are still in use, and amending keeps their bundles.
fn as_printed_unevenly(job: Job) -> Text { as_file(print_model.uneven_tickets(job)) }

// Returns the job's tickets, with this remark on those of these parts.
fn with_remark(job: Job, remark: Str, parts: [Int] = [1, 2]) -> Text {
  as_file(print_model.tickets_from_print(job)
    .map(each => if parts.has(each.part) { Ticket { ..each, note: remark } } else { each }))
}

test "only the new tickets are printed with --new, and the notices are the same" with scenarios {
  with_tool(() => {
    var job = job_of(from_r1(6), 4, spare: [700, 0, 0], sizes: 1)
    tickets = as_printed(job)
    add_flaws(edit job, [front(2)])
    amended = amend_for(job, tickets, "--new")
    expect summary(tickets_in(amended))
      == ["1 FRONT 1-1 R1 A", "1 FRONT 2-2 R1 A REPLACES 01-002-01 OF R1", "1 FRONT 3-4 R1 A"]
    expect amended.stderr.lines()
      == ["pull bundle 1, M FRONT, layers 1-4", "bundle 1: recut 01-002-01 FRONT from 700 mm of R1"]
    expect run_command("amend job tickets")
      == CommandResult { ..amended, stdout: amended.stdout + tickets[tickets.size / 4..] }
  })
}

test "a new flaw doesn't take cloth that's already cut" with scenarios {
  with_tool(() => {
    var job = job_of(from_r1(6), 4, [front(5)], [700, 0, 5000], sizes: 1)
    tickets = as_printed_unevenly(job)
    add_flaws(edit job, [front(2)])
    amended = amend_for(job, tickets)
    expect amended.stderr.contains("bundle 1: move layer 2 to bundle 3\n")
    expect summary(tickets_in(amended)) == [
      "1 FRONT 1-1 R1 A",
      "1 FRONT 3-4 R1 A",
      "1 BACK 1-1 R1 A",
      "1 BACK 3-4 R1 A",
      "2 FRONT 5-5 R1 A REPLACES 01-005-01 OF R1",
      "2 FRONT 6-6 R1 A",
      "2 BACK 5-6 R1 A",
      "3 BACK 2-2 R1 A HOLD: GARMENT INCOMPLETE",
    ]
  })
}

test "cloth on another roll releases a held bundle, which keeps its number" with scenarios {
  with_tool(() => {
    var job = job_of(from_r1(6), 4, [back(2)], sizes: 1)
    tickets = as_printed_unevenly(job)
    job.rolls[1].spare = 500
    amended = run_on(job, "amend job - --new", input: tickets)
    expect summary(tickets_in(amended))
      == ["2 FRONT 2-2 R1 A", "2 BACK 2-2 R2 A REPLACES 01-002-02 OF R1"]
    expect amended.stderr.contains("bundle 2: recut 01-002-02 BACK from 500 mm of R2\n")
  })
}

test "a garment with a replacement is held, traced and released" with scenarios {
  with_tool(() => {
    var job = job_of(from_r1(6), 4, [front(2)], [700, 0, 0], sizes: 1)
    tickets = as_printed_unevenly(job)
    add_flaws(edit job, [back(2)])
    held = amend_for(job, tickets)
    expect held.stderr.ends_with("bundle 3: HOLD, too little of shade A to recut 01-002-02 BACK\n")
    expect summary(tickets_in(held)) == [
      "1 FRONT 1-1 R1 A",
      "1 FRONT 3-4 R1 A",
      "1 BACK 1-1 R1 A",
      "1 BACK 3-4 R1 A",
      "2 FRONT 5-6 R1 A",
      "2 BACK 5-6 R1 A",
      "3 FRONT 2-2 R1 A HOLD REPL 01-002-01 OF R1",
    ]

    expect run_command("trace - --job job", input: held.stdout) == CommandResult {
      stdout: """
        cut C1, roll R1, shade A: 11 pieces, in bundles 1-3
          bundle 3, M FRONT, layer 2: HOLD REPL 01-002-01 OF R1
        the tickets agree with the job

        """,
    }

    job.rolls[0].spare += 500
    released = amend_for(job, held.stdout, "--new")
    expect summary(tickets_in(released))
      == ["3 FRONT 2-2 R1 A REPLACES 01-002-01 OF R1", "3 BACK 2-2 R1 A REPLACES 01-002-02 OF R1"]
    expect released.stderr.lines()
      == ["pull bundle 3, M FRONT, layer 2", "bundle 3: recut 01-002-02 BACK from 500 mm of R1"]
  })
}

test "a ruined garment is taken out of its bundle" with scenarios {
  with_tool(() => {
    var job = job_of(from_r1(4), 12, sizes: 1)
    tickets = as_printed(job)
    add_flaws(edit job, [front(2), back(2)])
    amended = amend_for(job, tickets)
    expect summary(tickets_in(amended))
      == ["1 FRONT 1-1 R1 A", "1 FRONT 3-4 R1 A", "1 BACK 1-1 R1 A", "1 BACK 3-4 R1 A"]
    expect amended.stderr.lines() == [
      "pull bundle 1, M FRONT, layers 1-4",
      "pull bundle 1, M BACK, layers 1-4",
      "bundle 1: take out layer 2",
      "no bundle: HOLD, no single roll of shade A has enough left to recut 01-002-01 FRONT, 01-002-02 BACK",
    ]

    // It's on no ticket now, so the cutter isn't told again.
    expect not amend_for(job, amended.stdout).stderr.contains("take out")
  })
}

// This is why README.md tells the cutter not to tie in such a garment.
test "a garment that never had a ticket isn't taken out of its bundle" with scenarios {
  with_tool(() => {
    var job = job_of(from_r1(2), 12, [front(1), front(2), back(2)], sizes: 1)
    printed = run_on(job, "print job")
    expect printed.stderr.count("bundle 1: HOLD") == 2

    job.rolls[0].spare = 700
    expect amend_for(job, printed.stdout).stderr.lines() == [
      "pull bundle 1, M BACK, layer 1",
      "bundle 1: recut 01-001-01 FRONT from 700 mm of R1",
      "no bundle: HOLD, no single roll of shade A has enough left to recut 01-002-01 FRONT, 01-002-02 BACK",
    ]
  })
}

test "new bundles are numbered on from the highest, by their lowest layer" with scenarios {
  with_tool(() => {
    var job = job_of(from_r1(6), 4, [front(1), back(1), front(3), front(4)], sizes: 1)
    tickets = as_printed_unevenly(job)
    job.rolls[1].spare = 700 + 500 + 700
    amended = amend_for(job, tickets)
    expect amended.stderr.contains("bundle 3: move layer 3 to bundle 6\n")
    expect summary(tickets_in(amended)) == [
      "2 FRONT 2-2 R1 A",
      "2 BACK 2-2 R1 A",
      "3 BACK 4-4 R1 A HOLD: GARMENT INCOMPLETE",
      "4 FRONT 5-6 R1 A",
      "4 BACK 5-6 R1 A",
      "5 FRONT 1-1 R2 A REPLACES 01-001-01 OF R1",
      "5 BACK 1-1 R2 A REPLACES 01-001-02 OF R1",
      "6 FRONT 3-3 R2 A REPLACES 01-003-01 OF R1",
      "6 BACK 3-3 R1 A",
    ]
  })
}

test "uneven tickets still pass, and keep their bundles when they're amended" with scenarios {
  with_tool(() => {
    var job = fronts_only(job_of(from_r1(5) + from_r3(2), 4, spare: [700, 0, 0], sizes: 1))
    tickets = as_printed_unevenly(job)
    expect run_on(job, "trace - --job job", input: tickets) == CommandResult {
      stdout: """
        cut C1, roll R1, shade A: 5 pieces, in bundles 1-2
        cut C1, roll R3, shade B: 2 pieces, in bundle 3
        the tickets agree with the job

        """,
    }

    add_flaws(edit job, [front(4)])
    amended = amend_for(job, tickets)
    expect amended.stderr.lines()
      == ["pull bundle 1, M FRONT, layers 1-4", "bundle 1: recut 01-004-01 FRONT from 700 mm of R1"]
    expect summary(tickets_in(amended)) == [
      "1 FRONT 1-3 R1 A",
      "1 FRONT 4-4 R1 A REPLACES 01-004-01 OF R1",
      "2 FRONT 5-5 R1 A",
      "3 FRONT 6-7 R3 B",
    ]
  })
}

test "a pulled ticket's remark is in its notice, and passes to its good pieces" with scenarios {
  with_tool(() => {
    var job = job_of(from_r1(4), 12, spare: [700, 0, 0], sizes: 1)
    tickets = with_remark(job, "HOLD: SHADE CHECK")
    add_flaws(edit job, [front(2)])
    amended = amend_for(job, tickets)
    expect summary(tickets_in(amended)) == [
      "1 FRONT 1-1 R1 A HOLD: SHADE CHECK",
      "1 FRONT 2-2 R1 A REPLACES 01-002-01 OF R1",
      "1 FRONT 3-4 R1 A HOLD: SHADE CHECK",
      "1 BACK 1-4 R1 A HOLD: SHADE CHECK",
    ]

    expect amended.stderr.lines() == [
      "pull bundle 1, M FRONT, layers 1-4, remark: HOLD: SHADE CHECK",
      "bundle 1: recut 01-002-01 FRONT from 700 mm of R1",
    ]
  })
}

test "a held garment loses its remark, and a release doesn't bring it back" with scenarios {
  with_tool(() => {
    var job = job_of(from_r1(4), 12, sizes: 1)
    tickets = with_remark(job, "RUSH", parts: [2])
    add_flaws(edit job, [front(2), front(4), back(4)])
    held = amend_for(job, tickets)
    expect summary(tickets_in(held)) == [
      "1 FRONT 1-1 R1 A",
      "1 FRONT 3-3 R1 A",
      "1 BACK 1-1 R1 A RUSH",
      "1 BACK 3-3 R1 A RUSH",
      "2 BACK 2-2 R1 A HOLD: GARMENT INCOMPLETE",
    ]

    expect run_command("amend job tickets --new") == held
    expect held.stderr.lines()[..4] == [
      "pull bundle 1, M FRONT, layers 1-4",
      "pull bundle 1, M BACK, layers 1-4, remark: RUSH",
      "bundle 1: move layer 2 to bundle 2",
      "bundle 1: take out layer 4",
    ]

    job.rolls[0].spare = 700
    released = amend_for(job, held.stdout, "--new")
    expect summary(tickets_in(released))
      == ["2 FRONT 2-2 R1 A REPLACES 01-002-01 OF R1", "2 BACK 2-2 R1 A"]
    expect released.stderr.starts_with("pull bundle 2, M BACK, layer 2\n")
  })
}

test "a pull gives the part's number if another in its stack has the same name" with scenarios {
  part = each(1, 2)
  var job = job_of(from_r1(4), 12, spare: [700, 0, 0], sizes: 1)
  for edit sleeve in job.stacks[0].parts { sleeve.name = "SLEEVE" }
  var later = copy job
  add_flaws(edit later, [if part == 1 { front(2) } else { back(2) }])
  with_tool(() => {
    pull = "pull bundle 1, M SLEEVE (part 0{part}), layers 1-4"
    plain = amend_for(later, as_printed(job))
    expect plain.stderr.lines()[0] == pull

    amended = amend_for(later, with_remark(job, "RUSH"), "--new")
    expect amended.stderr.lines()[0] == "{pull}, remark: RUSH"
    expect summary(tickets_in(amended)) == [
      "1 SLEEVE 1-1 R1 A RUSH",
      "1 SLEEVE 2-2 R1 A REPLACES 01-002-0{part} OF R1",
      "1 SLEEVE 3-4 R1 A RUSH",
    ]
  })
}

// These two are the limit that README.md gives, on what `amend` can know of the cloth.
test "what's cut is counted at the job's present lengths" with scenarios {
  with_tool(() => {
    var job = job_of(from_r1(4), 12, [front(2)], [1000, 0, 0], sizes: 1)
    tickets = as_printed(job)
    add_flaws(edit job, [front(3)])
    job.stacks[0].parts[0].along = (0, 500)
    expect amend_for(job, tickets).stderr.ends_with("01-003-01 FRONT from 500 mm of R1\n")

    // Taking the difference off the roll's spare length makes the count right again.
    job.rolls[0].spare -= 700 - 500
    expect amend_for(job, tickets).stderr
      .ends_with("HOLD, too little of shade A to recut 01-003-01 FRONT\n")

    job.stacks[0].parts[0].along = (0, 850)
    longer = amend_for(job, tickets)
    expect longer.exit_code == 1 and longer.stderr.contains("R1 has too little spare cloth")
  })
}

test "a recut is ordered again unless the tickets given have its replacement" with scenarios {
  with_tool(() => {
    job = job_of(from_r1(4), 12, [front(2)], [700, 0, 0], sizes: 1)
    recut = "bundle 1: recut 01-002-01 FRONT from 700 mm of R1"
    expect amend_for(job, as_printed(job)).stderr == ""
    expect amend_for(job, with_remark(job, "RUSH")).stderr.lines()
      == ["pull bundle 1, M FRONT, layer 2, remark: RUSH", recut]

    earlier_set = as_printed(job_of(from_r1(4), 12, sizes: 1))
    expect amend_for(job, earlier_set).stderr.lines()
      == ["pull bundle 1, M FRONT, layers 1-4", recut]
  })
}

test "tickets that further flaws and cloth don't explain are refused" with scenarios {
  with_tool(() => {
    var job = job_of(from_r1(6), 4, [front(2)], [700, 0, 0], sizes: 1)
    tickets = as_printed_unevenly(job)
    job.layers[1].flaws.clear()
    withdrawn = amend_for(job, tickets)
    expect withdrawn.exit_code == 1
      and withdrawn.stdout == ""
      and withdrawn.stderr.contains("01-002-01")

    foreign = amend_for(job, simple_tickets)
    expect foreign.exit_code == 1 and foreign.stderr.count("isn't for this job") == 4

    add_flaws(edit job, [back(6)])
    expect amend_for(job, tickets) == CommandResult {
      exit_code: 1,
      stderr: """
        problem: bundle 1, M FRONT, layer 2: 01-002-01 is replaced, but isn't flawed
        tickets: the tickets don't agree with the job

        """,
    }
  })
}

test "an empty file is amended as a set of no tickets" with scenarios {
  with_tool(() => {
    var job = job_of(from_r1(6), 4, sizes: 1)
    lost = amend_for(job, "")
    expect lost.exit_code == 1 and lost.stdout == "" and lost.stderr.count("is on no ticket") == 12

    for layer in 1..=6 { add_flaws(edit job, [front(layer), back(layer)]) }
    ruined = amend_for(job, "")
    expect summary(tickets_in(ruined)).is_empty() and ruined.stderr.count("no bundle: HOLD") == 6

    job.rolls[0].spare = 700 + 500
    expect summary(tickets_in(amend_for(job, "")))
      == ["1 FRONT 1-1 R1 A REPLACES 01-001-01 OF R1", "1 BACK 1-1 R1 A REPLACES 01-001-02 OF R1"]
  })
}

test "amending is refused if a new bundle would pass the last number" with scenarios {
  with_tool(() => {
    var job = job_of(from_r1(6), 4, sizes: 1)
    var tickets = print_model.tickets_from_print(job)
    for edit ticket in tickets { ticket.bundle += 99_997 }
    text = as_file(tickets)
    expect amend_for(job, text) == CommandResult { stdout: text }

    add_flaws(edit job, [front(1)])
    expect amend_for(job, text) == refused(2, "a new bundle's number would pass 99999")
  })
}

test "amending fails for damaged tickets, a misread ticket or lost notices" with scenarios {
  with_tool(() => {
    var job = job_of(from_r1(6), 4, sizes: 1)
    tickets = as_printed(job)
    add_flaws(edit job, [front(1)])
    expect amend_for(job, tickets[..47 * 10])
      == refused(2, "tickets: line 9: the ticket is cut short")

    OldWriter.parse.answer_next(OldWriter.parse(tickets))
    OldWriter.parse.answer_next([])
    expect amend_for(job, tickets, each("", "--new"))
      == refused(1, "the old parser misread a ticket, so none were printed")

    Stderr.write.answer_next(:failed(:full))
    expect amend_for(job, tickets).exit_code == 3
  })
}
