import random
import ./amendment { amend }
import ./job { Flaw, Layer }
import ./print_model
import ./plan { make_plan }
import ./samples { Sketch, back, front, job_of }
import ./ticket { Ticket }

test "a hold doesn't blame the shade when its rolls have the cloth between them" {
  // The back comes first, and takes R1's cloth. It could have come from R2, and the front from R1.
  var job = job_of([0], 5, [front(1), back(1)], [1100, 600, 0])
  job.stacks[0].parts.reverse()
  expect for_print(job, make_plan(job)) == [
    "bundle 1: HOLD, no single roll of shade A has enough left to recut 01-001-01 BACK, 01-001-02 FRONT",
  ]
}

fn length_on(ticket: Ticket, job: Job) -> Int {
  print_model.length(job.stacks[ticket.stack - 1].parts[ticket.part - 1])
}

// What the tickets' replacements leave on each roll of the shade.
fn cloth_left(job: Job, tickets: [Ticket], shade: Str) -> List<Int> {
  job.rolls.filter(roll => roll.shade == shade).map(roll => {
    recuts = tickets.filter(each => each.note.starts_with("REPLACES") and each.roll == roll.id)
    roll.spare - recuts.sum(each => length_on(each, job))
  })
}

// Tries every way of sharing the lengths among the rolls.
fn could_share(lengths: [Int], left: [Int]) -> Bool {
  length = lengths.first() else return true
  for roll in 0..left.size {
    var rest = copy left
    rest[roll] -= length
    if rest[roll] >= 0 and could_share(lengths[1..], rest) { return true }
  }

  false
}

// Each garment that lacks pieces has a notice, which names them and gives a reason that's true.
fn check_holds(job: Job) {
  tickets = print_model.tickets_from_print(job)
  var notices = for_print(job, make_plan(job)).filter(each => each.contains("HOLD"))
  for stack_index, stack in job.stacks {
    for layer_index, layer in job.layers {
      own = tickets.filter(
        each => each.stack == stack_index + 1
          and each.first_layer <= layer_index + 1 <= each.last_layer
      )
      var names = List<Text>(), lengths = List<Int>()
      for at, part in stack.parts {
        if own.any(each => each.part == at + 1) { continue }
        names.push("0{stack_index + 1}-00{layer_index + 1}-0{at + 1} {part.name}")
        lengths.push(print_model.length(part))
      }

      if names.is_empty() { continue }
      notice = notices.remove(0)
      expect own.all(each => notice.starts_with("bundle {each.bundle}: HOLD, "))
      expect notice.ends_with(" to recut {names.join(", ")}")

      shade = job.rolls[layer.roll].shade
      left = cloth_left(job, tickets, shade)
      if notice.contains("too little of shade {shade} ") {
        expect not could_share(lengths, left)
      } else {
        expect notice.contains("no single roll of shade {shade} has enough left")
        expect left.all(each => each < lengths.sum())
      }
    }
  }

  expect notices.is_empty()
}

test "any job's holds are reported truly" (sketch: Sketch) { check_holds(sketch.job()) }

// A generated job seldom has just enough cloth, so this tries every small amount.
test "a hold is reported truly however the cloth is divided between two rolls" {
  var job = job_of([0], 5, [front(1), back(1)], [each(0..=5), each(0..=5), 9])
  job.stacks[0].parts[0].along = (0, each(1..=3))
  job.stacks[0].parts[1].along = (0, each(1..=3))
  check_holds(job)
}

test "any job's recuts are reported as they're ticketed" (sketch: Sketch) {
  job = sketch.job()
  replacements =
    print_model.tickets_from_print(job).filter(each => each.note.starts_with("REPLACES"))
  expected = replacements.map(each => {
    piece = "0{each.stack}-00{each.first_layer}-0{each.part} {each.part_name}"
    "bundle {each.bundle}: recut {piece} from {length_on(each, job)} mm of {each.roll}"
  })

  expect for_print(job, make_plan(job)).filter(each => each.contains(": recut ")) == expected
}

test "any job's flaws are reported just when they touch no piece" (sketch: Sketch) {
  job = sketch.job()
  var expected = List<Text>()
  for at, layer in job.layers {
    for flaw in layer.flaws {
      alone = Layer { roll: layer.roll, flaws: [flaw] }
      if job.stacks.any(stack => stack.parts.any(part => print_model.is_bad(alone, part))) {
        continue
      }

      place = "{flaw.along.0} mm along and {flaw.across.0} mm across"
      expected.push("layer {at + 1}: the flaw at {place} touches no piece")
    }
  }

  expect for_print(job, make_plan(job)).filter(each => each.starts_with("layer ")) == expected
}

test "an amendment's notices are pulls, moves, recuts, holds and stray flaws, in that order" {
  layers: List<Size> = [0, 0, 0, 0, 0]
  in_use = make_plan(job_of(layers, 5, [front(2)], [700, 0, 0])).lots.reversed()
  var job = job_of(layers, 5, [back(1), front(2), back(2), front(5), back(5)], [700, 500, 0])
  job.layers[0].flaws.push(Flaw { along: (9000, 9000), across: (1, 1) })
  expect for_amend(job, amend(job, in_use)) == [
    "pull bundle 1, M BACK, layers 1-5",
    "pull bundle 1, M FRONT, layers 3-5",
    "pull bundle 1, M FRONT, layer 2",
    "bundle 1: move layer 2 to bundle 3",
    "bundle 1: take out layer 5",
    "bundle 1: recut 01-001-02 BACK from 500 mm of R2",
    "bundle 3: HOLD, too little of shade A to recut 01-002-02 BACK",
    "no bundle: HOLD, no single roll of shade A has enough left to recut 01-005-01 FRONT, 01-005-02 BACK",
    "layer 1: the flaw at 9000 mm along and 1 mm across touches no piece",
  ]
}

test "no notice to pull a ticket fits another as well" (sketch: Sketch, seed: Int) {
  var job = sketch.job(), rng = random.new(seed)
  samples.name_parts_alike(edit job, edit rng)
  pulls = make_plan(job).lots.map(lot => pull_notice(job, lot))
  expect pulls.filter(notice => pulls.count(each => each == notice) > 1) == []
}
