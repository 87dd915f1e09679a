// Runs `trace` from start to finish, first without a job and then with one.
import random
import server/scenarios { CommandResult, run_command, write_file }
import ./judge
import ./main { as_file, refused, run_on, simple_tickets, with_tool }
import ./print_model
import ./samples { back, from_r1, front, job_of }
import ./ticket { Ticket }

fn traced(tickets: [Ticket]) -> CommandResult { run_command("trace -", input: as_file(tickets)) }

fn clashing(lines: [Str]) -> CommandResult {
  CommandResult {
    ..refused(1, "some tickets clash with earlier ones"),
    stdout: lines.join("\n") + "\n",
  }
}

// Returns the tickets for the fronts and the backs of a bundle of four.
fn front_and_back() -> (Ticket, Ticket) {
  tickets = print_model.tickets_from_print(job_of(from_r1(4), 12, sizes: 1))
  (tickets[0], tickets[1])
}

fn Ticket.in_shade_b(self) -> Ticket { Ticket { ..self, roll: "R2", shade: "B" } }

fn Ticket.moved(self, bundle: Int, layer: Int) -> Ticket {
  Ticket { ..self, bundle, first_layer: layer, last_layer: layer }
}

// Each field has a few values, so that tickets often meet. Most are in one cut and one shade.
fn any_ticket(edit rng: random.Rng) -> Ticket {
  layers = [1, 2, 3, 63, 64, 65, 998, 999]
  first = rng.below(layers.size)
  last = min(first + rng.below(3), layers.size - 1)
  Ticket {
    ..front_and_back().0,
    cut: ["C1", "C1", "C1", "c1"][rng.below(4)],
    bundle: [1, 2, 3, 4, 5, 99_999][rng.below(6)],
    stack: [1, 99][rng.below(2)],
    part: [1, 2, 3, 99][rng.below(4)],
    roll: ["R1", "R2"][rng.below(2)],
    shade: ["A", "A", "A", "a", "B"][rng.below(5)],
    first_layer: layers[first],
    last_layer: layers[last],
    note: ["", "", "RUSH", "REPLACES 01-002-01 OF R1", print_model.hold][rng.below(5)],
  }
}

test "printed tickets are traced back to their rolls" with scenarios {
  with_tool(() => {
    expect run_command("trace -", input: run_command("print shirts").stdout) == CommandResult {
      stdout: """
        cut C1042, roll R-101, shade A: 55 pieces, in bundles 1-2, 7-8
          bundle 1, M FRONT, layer 5: REPLACES 01-005-01 OF R-101
        cut C1042, roll R-102, shade A: 25 pieces, in bundles 3, 8-9
          bundle 8, L BACK, layer 9: REPLACES 02-009-02 OF R-101
        cut C1042, roll R-205, shade B: 31 pieces, in bundles 4-6, 10
          bundle 5, M FRONT, layer 23: HOLD: GARMENT INCOMPLETE

        """,
    }
  })
}

test "tickets are read with either line ending, and across batches" with scenarios {
  with_tool(() => {
    write_file("tickets", simple_tickets.replace("\n", each("\n", "\r\n")).repeat(250))
    repeats = """
      problem: cut C1041, bundle 1, part 01, layers 1-12: repeats a piece
      problem: cut C1041, bundle 1, part 02, layers 1-12: repeats a piece
      problem: cut C1041, bundle 2, part 01, layers 13-14: repeats a piece
      problem: cut C1041, bundle 2, part 02, layers 13-14: repeats a piece

      """

    expect run_command("trace tickets").stdout
      == "cut C1041, roll R-100, shade A: 7,000 pieces, in bundles 1-2\n" + repeats.repeat(249)
  })
}

test "a replacement is traced to its own roll, from standard input with CR LF" with scenarios {
  with_tool(() => {
    tickets = run_on(job_of(from_r1(3), 12, [front(2)], [0, 700, 0], sizes: 1), "print job").stdout
    expect run_command("trace -", input: tickets.replace("\n", "\r\n")) == CommandResult {
      stdout: """
        cut C1, roll R1, shade A: 5 pieces, in bundle 1
        cut C1, roll R2, shade A: 1 piece, in bundle 1
          bundle 1, M FRONT, layer 2: REPLACES 01-002-01 OF R1

        """,
    }
  })
}

test "a damaged ticket is refused by its line" with scenarios {
  with_tool(() => {
    write_file("tickets", simple_tickets.repeat(251) + simple_tickets.replace("R-100", "R-200"))
    expect run_command("trace tickets")
      == refused(2, "tickets: line 8033: the ticket's check number is wrong")
    expect run_command("trace -", input: simple_tickets[..47 * 10])
      == refused(2, "-: line 9: the ticket is cut short")
    expect run_command("trace -", input: "") == refused(2, "-: line 1: there are no tickets")
    expect run_command("trace x") == refused(2, `"x": no such file or folder`)
  })
}

test "a ticket whose roll was altered is refused, though others are good" with scenarios {
  with_tool(() => {
    var texts =
      print_model.tickets_from_print(job_of(from_r1(13), 12, sizes: 1)).map(each => each.printed())
    texts[1] = texts[1].replace("R1", "R2")
    write_file("tickets", texts.join(""))
    expect run_command("trace tickets")
      == refused(2, "tickets: line 9: the ticket's check number is wrong")
  })
}

test "tracing finds a piece that's on two tickets, even as a replacement" with scenarios {
  (fronts, backs) = front_and_back()
  with_tool(() => {
    expect traced([fronts, backs, fronts, backs]) == clashing([
      "cut C1, roll R1, shade A: 16 pieces, in bundle 1",
      "problem: cut C1, bundle 1, part 01, layers 1-4: repeats a piece",
      "problem: cut C1, bundle 1, part 02, layers 1-4: repeats a piece",
    ])

    recut = Ticket { ..fronts.moved(1, 2), note: "REPLACES 01-002-01 OF R1" }
    expect traced([fronts, backs, recut]) == clashing([
      "cut C1, roll R1, shade A: 9 pieces, in bundle 1",
      "  bundle 1, M FRONT, layer 2: REPLACES 01-002-01 OF R1",
      "problem: cut C1, bundle 1, part 01, layer 2: repeats a piece",
    ])
  })
}

test "tracing finds a bundle or a garment in two shades" with scenarios {
  (fronts, backs) = front_and_back()
  with_tool(() => {
    tickets = [
      fronts,
      backs.in_shade_b(),
      fronts.moved(2, 5),
      backs.moved(3, 5).in_shade_b(),
      fronts.moved(4, 6),
      fronts.moved(4, 7).in_shade_b(),
    ]

    expect traced(tickets) == clashing([
      "cut C1, roll R1, shade A: 6 pieces, in bundles 1-2, 4",
      "cut C1, roll R2, shade B: 6 pieces, in bundles 1, 3-4",
      "problem: cut C1, bundle 1, part 02, layers 1-4: mixes shades",
      "problem: cut C1, bundle 3, part 02, layer 5: mixes shades",
      "problem: cut C1, bundle 4, part 01, layer 7: mixes shades",
    ])
  })
}

test "tracing passes another cut's tickets, and part of a set" with scenarios {
  (fronts, backs) = front_and_back()
  with_tool(() => {
    expect traced([fronts, backs, Ticket { ..fronts.in_shade_b(), cut: "C2" }]) == CommandResult {
      stdout: """
        cut C1, roll R1, shade A: 8 pieces, in bundle 1
        cut C2, roll R2, shade B: 4 pieces, in bundle 1

        """,
    }
  })
}

test "any tickets' clashes are reported as the plain judge finds them" (seed: Int) with scenarios {
  set_time_limit(120s)
  var rng = random.new(seed), tickets = List<Ticket>()
  for _ in 0..=rng.below(20) { tickets.push(any_ticket(edit rng)) }
  expected = judge.clashes_among(tickets)
  with_tool(() => {
    done = traced(tickets)
    report = done.stdout.lines().filter(line => not line.starts_with("problem: "))
    expect done.stdout.lines()[report.size..].map(line => Text(line)) == expected
    expect done.exit_code == if expected.is_empty() { 0 } else { 1 }
  })
}

test "tickets are checked against their job" with scenarios {
  with_tool(() => {
    checked = run_command("trace - --job shirts", input: run_command("print shirts").stdout)
    expect checked.exit_code == 0 and checked.stdout.ends_with("the tickets agree with the job\n")

    three_of_four = simple_tickets[..simple_tickets.size / 4 * 3]
    expect run_command("trace - --job simple", input: three_of_four) == CommandResult {
      exit_code: 1,
      stdout: """
        cut C1041, roll R-100, shade A: 26 pieces, in bundles 1-2
        problem: 01-013-02 is on no ticket
        problem: 01-014-02 is on no ticket

        """,
      stderr: "tickets: the tickets don't agree with the job\n",
    }
  })
}

test "the loss of a ticket for a single piece is found" with scenarios {
  with_tool(() => {
    job = job_of(from_r1(13), 12, sizes: 1)
    write_file("tickets", as_file(print_model.tickets_from_print(job)[..3]))
    expect run_on(job, "trace tickets --job job") == CommandResult {
      ..refused(1, "the tickets don't agree with the job"),
      stdout: """
        cut C1, roll R1, shade A: 25 pieces, in bundles 1-2
        problem: 01-013-02 is on no ticket

        """,
    }
  })
}

test "a hold doesn't agree with a job that has the cloth for a recut" with scenarios {
  with_tool(() => {
    var job = job_of(from_r1(14), 12, [front(3)], sizes: 1)
    tickets = run_on(job, "print job").stdout
    expect run_on(job, "trace - --job job", input: tickets).exit_code == 0

    job.rolls[0].spare = 9000
    expect run_on(job, "trace - --job job", input: tickets) == CommandResult {
      exit_code: 1,
      stdout: """
        cut C1, roll R1, shade A: 27 pieces, in bundles 1-3
          bundle 2, M BACK, layer 3: HOLD: GARMENT INCOMPLETE
        problem: stack 1, layer 3 is held, though there is cloth to complete it

        """,
      stderr: "tickets: the tickets don't agree with the job\n",
    }
  })
}

test "no tickets agree with a job that has none, and are refused for any other" with scenarios {
  with_tool(() => {
    ruined = job_of(from_r1(1), 12, [front(1), back(1)], sizes: 1)
    printed = run_on(ruined, "print job")
    expect printed.exit_code == 0 and printed.stdout == ""
    expect run_on(ruined, "trace - --job job", input: "")
      == CommandResult { stdout: "the tickets agree with the job\n" }
    expect run_command("trace - --job simple", input: "")
      == refused(2, "-: line 1: there are no tickets")
  })
}
