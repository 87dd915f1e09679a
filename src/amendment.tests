import random
import ./amend_model { departures, has_remark, is_replacement, pulls, tickets_from_amend }
import ./clashes { Clashes }
import ./helpers { first_stack_summary, planned_tickets, problems_in, tickets_of }
import ./job { Flaw, Millimeters, Part }
import ./judge { share_a_garment }
import ./notices
import ./plan { make_plan }
import ./print_model
import ./samples { Sketch, awkward_job, back, front, job_of }

test "any job's tickets are read back as its lots" (sketch: Sketch) {
  job = sketch.job()
  for lot in make_plan(job).lots { expect lot_on(lot.ticket(job), job) == lot }
}

test "a ticket's lot keeps a remark, and a held replacement's note" {
  job = job_of([0], 5, [front(1)], [700, 0, 0])
  ticket = Ticket { ..planned_tickets(job)[0], note: each("RUSH", "HOLD REPL 01-001-01 OF R1") }
  expect lot_on(ticket, job)?.ticket(job) == ticket
}

test "a ticket that this job couldn't have has no lot" {
  job = job_of([0], 5)
  var ticket = copy planned_tickets(job)[0]
  match each(0..7) {
    0 => ticket.stack = 3
    1 => ticket.part = 3
    2 => ticket.last_layer = 2
    3 => ticket.roll = "R9"
    4 => ticket.shade = "B"
    5 => ticket.note = "REPLACES 01-001-01 OF R1"
    else => ticket.note = "REPLACES 01-002-01 OF R1"
  }

  expect lot_on(ticket, job) is none
}

// Four layers from R1. If they're flawless, the first stack is bundle 1 and the second bundle 2.
fn lay(flawed: [Piece], spare: [Millimeters; 3] = [0, 0, 0]) -> Job {
  job_of([0, 0, 0, 0], 4, flawed, spare)
}

test "a new flaw pulls only its own ticket, if there's cloth" {
  job = lay([front(2)], [0, 700, 0])
  amended = amend(job, make_plan(lay([])).lots)
  issued: List<Text> = [
    "1 FRONT 1-1 R1 A",
    "1 FRONT 2-2 R2 A REPLACES 01-002-01 OF R1",
    "1 FRONT 3-4 R1 A",
  ]
  expect first_stack_summary(job, amended.pulled) == ["1 FRONT 1-4 R1 A"]
  expect first_stack_summary(job, amended.issued) == issued
  expect first_stack_summary(job, amended.lots) == issued + ["1 BACK 1-4 R1 A"]
}

test "newly held garments move together, and leave gaps" {
  job = lay([front(1), front(2), back(4)])
  expect first_stack_summary(job, amend(job, make_plan(lay([])).lots).lots) == [
    "1 FRONT 3-3 R1 A",
    "1 BACK 3-3 R1 A",
    "3 FRONT 4-4 R1 A HOLD: GARMENT INCOMPLETE",
    "3 BACK 1-2 R1 A HOLD: GARMENT INCOMPLETE",
  ]
}

test "a replacement is held and released with its garment, and isn't cut again" {
  short = lay([front(2), back(2)], [0, 700, 0])
  held = amend(short, make_plan(lay([front(2)], [0, 700, 0])).lots)
  expect held.to_cut.is_empty()
  expect first_stack_summary(short, held.issued).last()
    == "3 FRONT 2-2 R2 A HOLD REPL 01-002-01 OF R1"

  ample = lay([front(2), back(2)], [9000, 700, 0])
  released = amend(ample, held.lots)
  expect first_stack_summary(ample, released.to_cut) == ["3 BACK 2-2 R1 A REPLACES 01-002-02 OF R1"]
  expect first_stack_summary(ample, released.issued)
    == ["3 FRONT 2-2 R2 A REPLACES 01-002-01 OF R1", "3 BACK 2-2 R1 A REPLACES 01-002-02 OF R1"]
}

test "a garment that loses every piece leaves its bundle, and comes back in a new one" {
  ruined = lay([front(1), back(1)])
  without = amend(ruined, make_plan(lay([])).lots).lots
  expect first_stack_summary(ruined, without) == ["1 FRONT 2-4 R1 A", "1 BACK 2-4 R1 A"]

  ample = lay([front(1), back(1)], [1200, 0, 0])
  expect first_stack_summary(ample, amend(ample, without).issued)
    == ["3 FRONT 1-1 R1 A REPLACES 01-001-01 OF R1", "3 BACK 1-1 R1 A REPLACES 01-001-02 OF R1"]
}

test "a remark stays on a ticket that's still true, and passes from one that's pulled" {
  job = lay([front(1)], [700, 0, 0])
  in_use = make_plan(lay([])).lots.map(lot => Lot { ..lot, remark: Frozen.of("RUSH") })
  expect first_stack_summary(job, amend(job, in_use).lots) == [
    "1 FRONT 1-1 R1 A REPLACES 01-001-01 OF R1",
    "1 FRONT 2-4 R1 A RUSH",
    "1 BACK 1-4 R1 A RUSH",
  ]
}

// This goes by what would hurt on the floor, and not by the rules that the plain amender follows.
fn check_no_harm(before: [Ticket], after: [Ticket]) {
  for was in before {
    for now in after.filter(each => share_a_garment(was, each) and each.bundle != was.bundle) {
      expect now.is_held() != was.is_held() and before.all(each => each.bundle < now.bundle)
      expect after.any(each => each.bundle == was.bundle)
    }

    if is_replacement(was) {
      same_piece = after.filter(each => share_a_garment(was, each) and each.part == was.part)
      expect same_piece.map(each => (is_replacement(each), each.roll)) == [(true, was.roll)]
    }
  }
}

// Amends the tickets, checks the result in every way, and returns it.
fn checked_amendment(job: Job, tickets: [Ticket]) -> List<Ticket> {
  expect problems_in(job, tickets, :amend) == []
  expect problems_in(job, tickets, :trace).is_empty() == judge.keep_the_rules(job, tickets)
  amended = amend(job, tickets.map(each => lot_on(each, job) else panic("it passed the audit")))
  after = tickets_of(job, amended.lots)
  expect after == tickets_from_amend(job, tickets)
  expect problems_in(job, after, :trace) == [] and judge.keep_the_rules(job, after)
  check_no_harm(tickets, after)
  var seen = Clashes.new()
  for ticket in after { expect seen.add(ticket) is none }

  issued = after.filter(each => not tickets.has(each))
  expect tickets_of(job, amended.issued) == issued
  expect tickets_of(job, amended.pulled) == tickets.filter(each => not after.has(each))
  expect tickets_of(job, amended.to_cut) == issued.filter(
    now => is_replacement(now)
      and not tickets.any(
        was => is_replacement(was) and was.part == now.part and share_a_garment(was, now)
      )
  )

  // The pulls and the garments that leave come first, and the recuts and holds after them.
  told = notices.for_amend(job, amended)
  first = pulls(job, tickets, after) + departures(job, tickets, after)
  expect told.starts_with(first)
  expect told[first.size..].all(each => each.contains("recut ") or each.ends_with(" no piece"))
  after
}

const remarks: List<Text> = ["RUSH", "HOLD: SHADE CHECK", "HOLD"]

// Adds a few flaws and some cloth. It also splits a ticket and writes remarks, as a person might.
fn move_on(edit job: Job, edit tickets: List<Ticket>, edit rng: random.Rng) {
  for _ in 0..rng.below(4) {
    (along, across) = (rng.below(6), rng.below(6))
    job.layers[rng.below(job.layers.size)].flaws.push(Flaw {
      along: (along, along),
      across: (across, across),
    })
  }

  if rng.below(2) == 0 { job.rolls[rng.below(job.rolls.size)].spare += rng.below(6) }
  rng.shuffle(edit tickets)
  if edit tickets.last() is some(last) and last.quantity() > 1 {
    top = Ticket { ..last, first_layer: last.last_layer }
    last.last_layer -= 1
    tickets.push(top)
  }

  for edit ticket in tickets {
    if (ticket.note == "" or has_remark(ticket)) and rng.below(4) == 0 {
      ticket.note = remarks[rng.below(remarks.size)]
    }
  }
}

// The first set may have been printed before bundles were evened out.
fn check_history(take job: Job, seed: Int, is_older_set: Bool) {
  var rng = random.new(seed)
  samples.name_parts_alike(edit job, edit rng)
  var tickets = if is_older_set {
    print_model.uneven_tickets(job)
  } else {
    print_model.tickets_from_print(job)
  }

  for _ in 0..5 {
    move_on(edit job, edit tickets, edit rng)
    tickets = checked_amendment(job, tickets)
  }
}

test "any job is amended again and again as the plain amender does it" (sketch: Sketch, seed: Int) {
  for is_older_set in [false, true] { check_history(sketch.job(), seed, is_older_set) }
}

// A generated job seldom has long bundles, or parts that a flaw can hit one at a time.
test "long bundles are amended again and again as the plain amender does it" {
  var job = job_of([0, 0, 0, 0, 0, 0, 1], 4)
  for edit stack in job.stacks {
    stack.parts[0] = Part { name: "FRONT", along: (0, 3), across: (0, 2) }
    stack.parts[1] = Part { name: "BACK", along: (2, 4), across: (3, 5) }
  }

  check_history(job, each(0..200), is_older_set: each(false, true))
}

test "the audit finds no cloth for a garment that amending holds, however awkward the rolls" {
  job = awkward_job(lower: [4], upper: [0, 1, 2, 3], last_spare: 3)
  var earlier = copy job
  for at in 0..3 { earlier.rolls[at].spare = 0 }
  expect checked_amendment(job, print_model.tickets_from_print(earlier))
    .all(each => not each.is_held())
}
