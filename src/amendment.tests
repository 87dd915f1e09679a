import ./job { Millimeters }
import ./plan { make_plan }
import ./samples { back, front, job_of }

// Returns a line for each lot of the first stack.
fn lines_of(job: Job, lots: [Lot]) -> List<Text> {
  lots.filter(lot => lot.stack == 0).map(lot => {
    each = lot.ticket(job)
    line =
      "{each.bundle} {each.part_name} {each.first_layer}-{each.last_layer} {each.roll} {each.note}"
    copy line.trim()
  })
}

// Four layers from R1. If they're flawless, the first stack is bundle 1 and the second bundle 2.
fn lay(flawed: [Piece], spare: [Millimeters; 3] = [0, 0, 0]) -> Job {
  job_of([0, 0, 0, 0], 4, flawed, spare)
}

test "a new flaw pulls only its own ticket, if there's cloth" {
  job = lay([front(2)], [0, 700, 0])
  amended = amend(job, make_plan(lay([])).lots)
  issued: List<Text> = [
    "1 FRONT 1-1 R1",
    "1 FRONT 2-2 R2 REPLACES 01-002-01 OF R1",
    "1 FRONT 3-4 R1",
  ]
  expect lines_of(job, amended.pulled) == ["1 FRONT 1-4 R1"]
  expect lines_of(job, amended.issued) == issued
  expect lines_of(job, amended.lots) == issued + ["1 BACK 1-4 R1"]
}

test "newly held garments move together, and leave gaps" {
  job = lay([front(1), front(2), back(4)])
  expect lines_of(job, amend(job, make_plan(lay([])).lots).lots) == [
    "1 FRONT 3-3 R1",
    "1 BACK 3-3 R1",
    "3 FRONT 4-4 R1 HOLD: GARMENT INCOMPLETE",
    "3 BACK 1-2 R1 HOLD: GARMENT INCOMPLETE",
  ]
}

test "a replacement is held and released with its garment, and isn't cut again" {
  short = lay([front(2), back(2)], [0, 700, 0])
  held = amend(short, make_plan(lay([front(2)], [0, 700, 0])).lots)
  expect held.to_cut.is_empty()
  expect lines_of(short, held.issued).last() == "3 FRONT 2-2 R2 HOLD REPL 01-002-01 OF R1"

  ample = lay([front(2), back(2)], [9000, 700, 0])
  released = amend(ample, held.lots)
  expect lines_of(ample, released.to_cut) == ["3 BACK 2-2 R1 REPLACES 01-002-02 OF R1"]
  expect lines_of(ample, released.issued)
    == ["3 FRONT 2-2 R2 REPLACES 01-002-01 OF R1", "3 BACK 2-2 R1 REPLACES 01-002-02 OF R1"]
}

test "a garment that loses every piece leaves its bundle, and comes back in a new one" {
  ruined = lay([front(1), back(1)])
  without = amend(ruined, make_plan(lay([])).lots).lots
  expect lines_of(ruined, without) == ["1 FRONT 2-4 R1", "1 BACK 2-4 R1"]

  ample = lay([front(1), back(1)], [1200, 0, 0])
  expect lines_of(ample, amend(ample, without).issued)
    == ["3 FRONT 1-1 R1 REPLACES 01-001-01 OF R1", "3 BACK 1-1 R1 REPLACES 01-001-02 OF R1"]
}

test "a remark stays on a ticket that's still true, and goes with one that's pulled" {
  job = lay([front(1)], [700, 0, 0])
  in_use = make_plan(lay([])).lots.map(lot => Lot { ..lot, remark: Frozen.of("RUSH") })
  expect lines_of(job, amend(job, in_use).lots)
    == ["1 FRONT 1-1 R1 REPLACES 01-001-01 OF R1", "1 FRONT 2-4 R1", "1 BACK 1-4 R1 RUSH"]
}
