import ./helpers { first_stack_summary, planned_tickets, problems_in, tickets_of }
import ./job { Flaw }
import ./print_model
import ./printout
import ./samples { Sketch, back, front, job_of }

test "each bundle has a ticket for each part, which names its roll and shade" {
  job = job_of([0, 0, 2], 5)
  expect first_stack_summary(job, make_plan(job).lots)
    == ["1 FRONT 1-2 R1 A", "1 BACK 1-2 R1 A", "2 FRONT 3-3 R3 B", "2 BACK 3-3 R3 B"]
}

test "the usable pieces of an incomplete garment are held, and its flawed ones are left out" {
  job = job_of([0, 0, 0], 5, [front(2), back(3)])
  expect first_stack_summary(job, make_plan(job).lots) == [
    "1 FRONT 1-1 R1 A",
    "1 BACK 1-1 R1 A",
    "2 FRONT 3-3 R1 A HOLD: GARMENT INCOMPLETE",
    "2 BACK 2-2 R1 A HOLD: GARMENT INCOMPLETE",
  ]
}

test "a replacement keeps its place in the bundle, and names both rolls and the piece" {
  job = job_of([0, 0, 0], 5, [front(2)], [0, 700, 0])
  expect first_stack_summary(job, make_plan(job).lots) == [
    "1 FRONT 1-1 R1 A",
    "1 FRONT 2-2 R2 A REPLACES 01-002-01 OF R1",
    "1 FRONT 3-3 R1 A",
    "1 BACK 1-3 R1 A",
  ]
}

// A `Sketch` has to stay small for the plain planner: 8 layers at most, with 2 flaws in each. This
// test needs no planner, so it draws marks instead. They give taller lays and larger bundles, with
// any number of flaws on the full-size marker. The ranges still let the spare cloth often run out.
type RollIndex = Int where 0 <= it <= 2
type Layers = List<RollIndex> where 1 <= it.size <= 12
type SmallBundle = Int where 1 <= it <= 5
type Decimeters = Int where 0 <= it <= 17

data Mark {
  layer: u8,
  along: Decimeters,
  length: Decimeters,
  across: Decimeters,
  width: Decimeters,
}

test "any job's tickets read back, and pass the audit" (
  layers: Layers,
  bundle_size: SmallBundle,
  spare: [Decimeters; 3],
  marks: List<Mark>,
) {
  var job = job_of(
    layers.map(roll => roll),
    bundle_size,
    [],
    [spare[0] * 200, spare[1] * 200, spare[2] * 200],
  )
  for mark in marks {
    job.layers[Int(mark.layer) % layers.size].flaws.push(Flaw {
      along: (mark.along * 100, (mark.along + mark.length) * 100),
      across: (mark.across * 100, (mark.across + mark.width) * 100),
    })
  }

  lots = make_plan(job).lots
  printout.check_read_back(job, lots)
  expect problems_in(job, tickets_of(job, lots)) == []
}

test "any job has the plain planner's tickets" (sketch: Sketch) {
  job = sketch.job()
  expect planned_tickets(job) == print_model.tickets_from_print(job)
}
