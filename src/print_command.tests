// Runs `print` from start to finish.
import server/scenarios { CommandResult, run_command, start_command, write_file }
import ./helpers { summary }
import ./main { record_of, refused, run_on, simple_job, simple_tickets, tickets_in, with_tool }
import ./old_writer { Damaged, OldWriter }
import ./print_model
import ./samples { Sketch, from_r1, from_r3, front, fronts_only, job_of, stray_flaw }

test "a job's tickets are printed" with scenarios {
  with_tool(() => {
    expect run_command("print simple") == CommandResult { stdout: simple_tickets }
  })
}

test "the cutter is told of recuts, holds and flaws that touch nothing" with scenarios {
  with_tool(() => {
    printed = run_command("print shirts")
    expect printed.exit_code == 0 and printed.stdout.count("| CUT ") == 23
    expect printed.stderr.lines() == [
      "bundle 1: recut 01-005-01 FRONT from 720 mm of R-101",
      "bundle 8: recut 02-009-02 BACK from 770 mm of R-102",
      "bundle 5: HOLD, too little of shade B to recut 01-023-02 BACK",
      "layer 16: the flaw at 100 mm along and 1200 mm across touches no piece",
    ]
  })
}

test "any job's record is printed, and traced back to it" (sketch: Sketch) with scenarios {
  job = sketch.job()
  with_tool(() => {
    write_file("job", record_of(job, most_per_entry: 1))
    printed = run_command("print job")
    expect printed.exit_code == 0
    expect OldWriter.parse(printed.stdout) == print_model.tickets_from_print(job)

    checked = run_command("trace - --job job", input: printed.stdout)
    expect checked.exit_code == 0 and checked.stdout.ends_with("the tickets agree with the job\n")
    expect printed.stdout == "" or run_command("trace -", input: printed.stdout).exit_code == 0
  })
}

test "a replacement comes from the first roll in its shade that has just enough" with scenarios {
  with_tool(() => {
    var job = job_of(from_r1(3), 12, [front(2)], [699, 700, 9000], sizes: 1)
    job.rolls.swap(1, 2)  // The roll in shade B is now listed before R2.
    job.layers[2].flaws.push(stray_flaw)
    printed = run_on(job, "print job")
    expect summary(tickets_in(printed)) == [
      "1 FRONT 1-1 R1 A",
      "1 FRONT 2-2 R2 A REPLACES 01-002-01 OF R1",
      "1 FRONT 3-3 R1 A",
      "1 BACK 1-3 R1 A",
    ]

    expect printed.stderr.lines() == [
      "bundle 1: recut 01-002-01 FRONT from 700 mm of R2",
      "layer 3: the flaw at 100 mm along and 1200 mm across touches no piece",
    ]
  })
}

test "a flawless single-roll job isn't evened out" with scenarios {
  with_tool(() => {
    printed = run_on(job_of(from_r1(13), 12, sizes: 1), "print job")
    expect printed.stderr == ""
    expect summary(tickets_in(printed))
      == ["1 FRONT 1-12 R1 A", "1 BACK 1-12 R1 A", "2 FRONT 13-13 R1 A", "2 BACK 13-13 R1 A"]
  })
}

test "each roll's layers are evened out, and full bundles stay full" with scenarios {
  with_tool(() => {
    job = fronts_only(job_of(from_r1(13) + from_r3(24), 12, sizes: 1))
    expect summary(tickets_in(run_on(job, "print job")))
      == ["1 FRONT 1-7 R1 A", "2 FRONT 8-13 R1 A", "3 FRONT 14-25 R3 B", "4 FRONT 26-37 R3 B"]
  })
}

test "evened bundles are numbered stack by stack, from the table up" with scenarios {
  with_tool(() => {
    job = fronts_only(job_of(from_r1(26) + from_r3(1), 12))
    expect summary(tickets_in(run_on(job, "print job"))) == [
      "1 FRONT 1-9 R1 A", "2 FRONT 10-18 R1 A", "3 FRONT 19-26 R1 A", "4 FRONT 27-27 R3 B",
      "5 FRONT 1-9 R1 A", "6 FRONT 10-18 R1 A", "7 FRONT 19-26 R1 A", "8 FRONT 27-27 R3 B",
    ]
  })
}

test "a recut doesn't end a run, and its notice names the evened bundle" with scenarios {
  with_tool(() => {
    job = job_of(from_r1(10), 4, [front(8)], [700, 0, 0], sizes: 1)
    printed = run_on(job, "print job")
    expect printed.stderr == "bundle 3: recut 01-008-01 FRONT from 700 mm of R1\n"
    expect summary(tickets_in(printed)) == [
      "1 FRONT 1-4 R1 A",
      "1 BACK 1-4 R1 A",
      "2 FRONT 5-7 R1 A",
      "2 BACK 5-7 R1 A",
      "3 FRONT 8-8 R1 A REPLACES 01-008-01 OF R1",
      "3 FRONT 9-10 R1 A",
      "3 BACK 8-10 R1 A",
    ]
  })
}

test "a held run is evened out, and so are the runs on either side" with scenarios {
  with_tool(() => {
    job = job_of(from_r1(12), 4, [6, 7, 8, 9, 10].map(front), sizes: 1)
    printed = run_on(job, "print job")
    expect printed.stderr.lines() == [
      "bundle 3: HOLD, too little of shade A to recut 01-006-01 FRONT",
      "bundle 3: HOLD, too little of shade A to recut 01-007-01 FRONT",
      "bundle 3: HOLD, too little of shade A to recut 01-008-01 FRONT",
      "bundle 4: HOLD, too little of shade A to recut 01-009-01 FRONT",
      "bundle 4: HOLD, too little of shade A to recut 01-010-01 FRONT",
    ]

    expect summary(tickets_in(printed)) == [
      "1 FRONT 1-3 R1 A",
      "1 BACK 1-3 R1 A",
      "2 FRONT 4-5 R1 A",
      "2 BACK 4-5 R1 A",
      "3 BACK 6-8 R1 A HOLD: GARMENT INCOMPLETE",
      "4 BACK 9-10 R1 A HOLD: GARMENT INCOMPLETE",
      "5 FRONT 11-12 R1 A",
      "5 BACK 11-12 R1 A",
    ]
  })
}

test "entries for one roll make one run, unless another roll comes between" with scenarios {
  with_tool(() => {
    job = fronts_only(job_of(from_r1(5) + [1] + from_r1(6), 4, sizes: 1))
    write_file("job", record_of(job, most_per_entry: each(1, 4)))
    expect summary(tickets_in(run_command("print job"))) == [
      "1 FRONT 1-3 R1 A", "2 FRONT 4-5 R1 A", "3 FRONT 6-6 R2 A", "4 FRONT 7-9 R1 A",
      "5 FRONT 10-12 R1 A",
    ]
  })
}

test "a job that can't be read is refused" with scenarios {
  with_tool(() => {
    expect run_command("print x") == refused(2, `"x": no such file or folder`)
    write_file("bad", simple_job.replace("14", "0"))
    expect run_command("print bad") == refused(2, `bad: "layers[0].count": must be 1 to 999`)
  })
}

test "a job that lists a roll twice is refused" with scenarios {
  with_tool(() => {
    var job = job_of(from_r1(2), 12, sizes: 1)
    job.rolls[2].id = "R1"
    expect run_on(job, "print job") == refused(2, "job: roll R1 is listed twice")
  })
}

test "nothing is printed if the old parser reads something else" with scenarios {
  with_tool(() => {
    OldWriter.parse.answer_next([])
    expect run_command("print simple")
      == refused(1, "the old parser misread a ticket, so none were printed")
  })
}

test "nothing is printed if the old parser refuses a ticket in a later batch" with scenarios {
  with_tool(() => {
    job = job_of(from_r1(501), 1, sizes: 1)
    tickets = run_on(job, "print job").stdout
    expect tickets.count("| CUT ") == 1002

    OldWriter.parse.answer_next(OldWriter.parse(tickets[..tickets.size / 1002 * 1000]))
    OldWriter.parse.answer_next(Damaged { line: 1, reason: "smudged" })
    expect run_on(job, "print job")
      == refused(1, "the old parser misread a ticket, so none were printed")
  })
}

test "a print whose notices were lost fails" with scenarios {
  with_tool(() => {
    tickets = run_command("print shirts").stdout
    Stderr.write.answer_next(:failed(each(:full, :closed, :other)))
    printed = run_command("print shirts")
    expect printed.exit_code == 3 and printed.stdout == tickets
    expect printed.stderr.starts_with(`tickets: the output is incomplete: "standard error": `)
  })
}

test "a reader that goes away ends the tool with 141" with scenarios {
  with_tool(() => {
    process = start_command("print simple")
    process.close_output()
    expect process.wait_for_exit(1m) == 141
  })
}
