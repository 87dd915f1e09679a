import ./helpers { planned_tickets, problems_in }
import ./job { Part }
import ./judge
import ./plan { make_plan }
import ./print_model
import ./samples { Sketch, awkward_job, back, front, job_of }
import ./ticket { hold_note }

// The first stack's tickets are, by index:
//   0: bundle 1, FRONT 1    1: its replacement for 2    2: BACK 1-2
//   3: bundle 2, FRONT 3    4: BACK 3                   5: bundle 3, FRONT 4, held
fn sample() -> Job { job_of([0, 0, 0, 2], 2, [front(2), back(4)], [700, 0, 400]) }

// Returns the job's tickets, after a change to them.
fn changed(job: Job, change: fn(edit List<Ticket>)) -> List<Ticket> {
  var tickets = planned_tickets(job)
  change(edit tickets)
  tickets
}

fn problems_after(change: fn(edit List<Ticket>)) -> List<Text> {
  problems_in(sample(), changed(sample(), change))
}

test "right tickets pass, in any order and with remarks" {
  expect problems_after(tickets => tickets.reverse()).is_empty()
  expect problems_after(tickets => tickets[0].note = each("RUSH", "HOLD REPLY")).is_empty()
}

test "a lost ticket is found" {
  expect problems_after(tickets => _ = tickets.remove(2))
    == ["01-001-02 is on no ticket", "01-002-02 is on no ticket"]
  expect problems_after(tickets => _ = tickets.remove(1))
    == ["bundle 1: the garment in layer 2 needs a recut, but isn't held"]
}

test "lost replacements are found when they were all that a garment had" {
  flawed = [front(1), back(1)]
  ample = job_of([0], 2, flawed, [1200, 0, 0])
  expect problems_in(ample, planned_tickets(ample)[2..])
    == ["stack 1, layer 1 has no replacements, though there is cloth for them"]

  short = job_of([0], 2, flawed, [1199, 0, 9000])
  expect problems_in(short, planned_tickets(short)).is_empty()
}

test "lost replacements are found when they came from two rolls" {
  job = job_of([0], 2, [front(1), back(1)], [700, 500, 0])
  expect problems_in(job, planned_tickets(job)[2..])
    == ["stack 1, layer 1 has no replacements, though there is cloth for them"]
}

test "a ticket that's printed twice is found" {
  expect problems_after(tickets => tickets.push(tickets[0]))
    == ["bundle 1, M FRONT, layer 1: 01-001-01 is already on a ticket"]
}

test "a ticket from another job is found" {
  stranger = "bundle 1, M FRONT, layer 1: this ticket isn't for this job"
  expect problems_after(tickets => tickets[0].cut = "C2").has(stranger)
  expect problems_after(tickets => tickets[0].stack = each(2, 3)).has(stranger)
  expect problems_after(tickets => tickets[0].part = each(2, 3)).has(stranger)
  expect problems_after(tickets => tickets[0].last_layer = 5)[0].ends_with("isn't for this job")
}

test "a wrong roll or shade is found" {
  expect problems_after(tickets => tickets[0].roll = "R2")
    == ["bundle 1, M FRONT, layer 1: 01-001-01 was cut from R1"]
  expect problems_after(tickets => tickets[0].shade = "B")[0].ends_with("no roll R1 in shade B")
  expect problems_after(tickets => tickets[1] = Ticket { ..tickets[1], roll: "R3", shade: "B" })
    == [
      "bundle 1, M FRONT, layer 2: 01-002-01 is in shade B, and its garment in A",
      "bundle 1, M FRONT, layer 2: R3 has too little spare cloth",
    ]
}

test "a wrong replacement is found" {
  expect problems_after(tickets => tickets[1].note = "")
    == ["bundle 1, M FRONT, layer 2: 01-002-01 is flawed"]
  expect problems_after(tickets => tickets[1].note = "REPLACES 01-001-01 OF R1")
    == ["bundle 1, M FRONT, layer 2: the note should be REPLACES 01-002-01 OF R1"]
  expect problems_after(tickets => tickets[0].note = "REPLACES 01-001-01 OF R1") == [
    "bundle 1, M FRONT, layer 1: 01-001-01 is replaced, but isn't flawed",
    "bundle 1, M FRONT, layer 2: R1 has too little spare cloth",
  ]
}

test "a wrong bundle is found" {
  expect problems_after(tickets => tickets[4].bundle = 9_000)
    == ["bundle 9000, M BACK, layer 3: the rest of 01-003-02's garment is in bundle 2"]
  expect problems_after(tickets => for at in 3..=4 { tickets[at].bundle = 1 })
    == ["bundle 1, M FRONT, layer 3: the bundle is too large"]
  expect problems_after(tickets => tickets[5].bundle = 2)
    == ["bundle 2, M FRONT, layer 4: the bundle mixes stacks, rolls, or held and whole garments"]
}

test "a wrong hold is found" {
  expect problems_after(tickets => tickets[5].note = "")
    == ["bundle 3: the garment in layer 4 needs a recut, but isn't held"]
  expect problems_after(tickets => for at in 3..=4 { tickets[at].note = hold_note })
    == ["bundle 2: the garment in layer 3 is held, but needs no recut"]
}

// The tickets are printed with `spare` cloth, and then checked against a job that has `more`.
fn problems_with_more_cloth(
  flawed: [Piece],
  spare: [Millimeters; 3],
  more: [Millimeters; 3],
) -> List<Text> {
  problems_in(job_of([0, 0], 2, flawed, more), planned_tickets(job_of([0, 0], 2, flawed, spare)))
}

test "a garment that's held while a roll of its shade could complete it is found" {
  expect problems_with_more_cloth([front(2)], [0, 0, 0], each([700, 0, 0], [0, 700, 0]))
    == ["stack 1, layer 2 is held, though there is cloth to complete it"]
  expect problems_with_more_cloth([front(2)], [0, 0, 0], [699, 699, 9000]).is_empty()
}

test "a garment that's held while print would complete it from two rolls is found" {
  var job = job_of([0], 2, [front(1), back(1)])
  job.stacks[0].parts.push(Part { name: "CUFF", along: (0, 100), across: (1200, 1300) })
  held = planned_tickets(job)
  job.rolls[0].spare = 700
  job.rolls[1].spare = 500
  expect problems_in(job, held)
    == ["stack 1, layer 1 is held, though there is cloth to complete it"]
}

test "cloth that went to other garments doesn't count against a hold" {
  flawed = [front(1), front(2)]
  expect problems_with_more_cloth(flawed, [700, 0, 0], [1399, 0, 0]).is_empty()
  expect problems_with_more_cloth(flawed, [700, 0, 0], [1400, 0, 0])
    == ["stack 1, layer 2 is held, though there is cloth to complete it"]
}

// The first garment's front was recut from R1, and then its back turned out to be flawed too.
fn problems_with_held_front(spare: [Millimeters; 3], change: fn(edit Ticket)) -> List<Text> {
  var tickets = planned_tickets(job_of([0], 2, [front(1)], [700, 0, 0]))
  _ = tickets.remove(1)
  tickets[0].note = "HOLD REPL 01-001-01 OF R1"
  change(edit tickets[0])
  problems_in(job_of([0], 2, [front(1), back(1)], spare), tickets)
}

test "a held garment needs cloth only for the pieces that it still lacks" {
  expect problems_with_held_front([1199, 499, 9000], _ => {}).is_empty()
  expect problems_with_held_front(each([1200, 0, 0], [700, 500, 0]), _ => {})
    == ["stack 1, layer 1 is held, though there is cloth to complete it"]
}

test "one roll is found for what a garment still lacks, although print would use another" {
  expect problems_with_held_front([700, 700, 0], ticket => ticket.roll = "R2")
    == ["stack 1, layer 1 is held, though there is cloth to complete it"]
}

test "print's two rolls are found for what a garment still lacks" {
  var job = job_of([0], 2, [front(1), back(1)], [1200, 100, 0])
  job.stacks[0].parts.push(Part { name: "CUFF", along: (0, 100), across: (600, 700) })
  var tickets = planned_tickets(job)
  tickets.remove_range(1, 3)
  tickets[0].note = "HOLD REPL 01-001-01 OF R1"
  expect problems_in(job, tickets)
    == ["stack 1, layer 1 is held, though there is cloth to complete it"]
}

test "a held replacement is checked as a replacement" {
  expect problems_with_held_front([699, 0, 0], _ => {})[0]
    == "bundle 1, M FRONT, layer 1: R1 has too little spare cloth"
  expect problems_with_held_front([700, 0, 0], ticket => ticket.note = "HOLD REPL 01-001-02 OF R1")
    == ["bundle 1, M FRONT, layer 1: the note should be HOLD REPL 01-001-01 OF R1"]
  expect problems_after(tickets => tickets[5].note = "HOLD REPL 01-004-01 OF R3")[0]
    == "bundle 3, M FRONT, layer 4: 01-004-01 is replaced, but isn't flawed"
}

test "a held replacement is checked as held" {
  expect problems_with_held_front([700, 0, 0], ticket => ticket.note = "REPLACES 01-001-01 OF R1")
    == ["bundle 1: the garment in layer 1 needs a recut, but isn't held"]
  expect problems_after(tickets => tickets[1].note = "HOLD REPL 01-002-01 OF R1") == [
    "bundle 1, M FRONT, layer 2: the bundle mixes stacks, rolls, or held and whole garments",
    "bundle 1: the garment in layer 2 is held, but needs no recut",
  ]
}

test "a flawed piece that's still on a ticket is one that its garment lacks" {
  held = planned_tickets(job_of([0], 2, [front(1)]))
  expect problems_in(job_of([0], 2, [front(1), back(1)], [700, 0, 0]), held)
    == ["bundle 1, M BACK, layer 1: 01-001-02 is flawed"]
}

// Print's tickets pass the audit, and don't once any are lost. This asks no judge, since one that's
// written from the audit's rules would share their mistakes.
fn check_loss(job: Job, is_lost: fn(Size) -> Bool) {
  var kept = List<Ticket>(), is_whole = true
  for at, ticket in planned_tickets(job) {
    if is_lost(at) { is_whole = false } else { kept.push(ticket) }
  }

  expect problems_in(job, kept).is_empty() == is_whole
}

test "any job's lost tickets are found" (sketch: Sketch, lost: List<Bool>) {
  check_loss(sketch.job(), at => lost.get(at) == true)
}

// A generated job seldom has just enough cloth, so this tries every small amount.
test "lost tickets are found however the cloth is divided between two rolls" {
  flawed = [front(1), back(1), front(2), back(2)]
  var job = job_of([0, 0], 2, flawed, [each(0..=4), each(0..=4), 0])
  job.stacks[0].parts[0].along = (0, each(1, 2))
  job.stacks[0].parts[1].along = (0, 1)
  lost = each(0..16)  // This has a bit for each of the first four tickets.
  check_loss(job, at => at < 4 and ((lost >> at) & 1) == 1)
}

// The lower garment is held, and the upper one then takes 3 mm of R1. If rolls were chosen again
// after that, the lower one would fit.
test "print's own hold passes, even if less cloth would have led to a better choice" {
  job = awkward_job(lower: [0, 1, 2, 3], upper: [4], last_spare: 0)
  expect make_plan(job).bundles[0].is_held
  expect problems_in(job, planned_tickets(job)).is_empty()
}

type Small = Int where 1 <= it <= 9
type RollIndex = Int where 0 <= it <= 3

// Something that happens to one ticket, or to the job after its tickets were printed.
type Mishap =
  | lose
  | double
  | move_to_end
  | split
  | set_bundle(Small)
  | merge_bundles
  | set_layers(Small, Small)
  | set_roll(RollIndex)
  | set_shade(RollIndex)
  | misname(Field)
  | hold
  | hold_replacement
  | remark
  | take_note_of_next
  | set_spare(RollIndex, Small)
  | forget_flaws
  | set_bundle_size(Small)

type Field = cut | style | size | part_name
type Mishaps = List<(u8, Mishap)> where it.size <= 2

fn befall(mishap: Mishap, at: Size, edit tickets: List<Ticket>, edit job: Job) {
  was = copy tickets[at]
  match mishap {
    :lose => _ = tickets.remove(at)
    :double => tickets.push(was)
    :move_to_end => tickets.push(tickets.remove(at))
    :split => if was.quantity() > 1 {
      tickets[at].last_layer -= 1
      tickets.push(Ticket { ..was, first_layer: was.last_layer })
    }
    :set_bundle(bundle) => tickets[at].bundle = bundle
    :merge_bundles => for edit ticket in tickets {
      if ticket.bundle == was.bundle + 1 { ticket.bundle = was.bundle }
    }
    :set_layers(a, b) => tickets[at] = Ticket {
      ..was,
      first_layer: min(a, b),
      last_layer: max(a, b),
    }
    :set_roll(roll) => tickets[at] = Ticket {
      ..was,
      roll: job.rolls[roll].id,
      shade: job.rolls[roll].shade,
    }
    :set_shade(roll) => tickets[at].shade = job.rolls[roll].shade
    :misname(:cut) => tickets[at].cut = "X"
    :misname(:style) => tickets[at].style = "X"
    :misname(:size) => tickets[at].size = "X"
    :misname(:part_name) => tickets[at].part_name = "X"
    :hold => tickets[at].note = print_model.hold
    :hold_replacement => tickets[at].note = was.note.replace("REPLACES", "HOLD REPL")
    :remark => tickets[at].note = "RUSH"
    :take_note_of_next => tickets[at].note = tickets[(at + 1) % tickets.size].note
    :set_spare(roll, spare) => job.rolls[roll].spare = spare - 1
    :forget_flaws => job.layers[at % job.layers.size].flaws.clear()
    :set_bundle_size(size) => job.bundle_size = size
  }
}

test "the audit is content just when a plain judge is" (sketch: Sketch, mishaps: Mishaps) {
  var job = sketch.job()
  var tickets = print_model.tickets_from_print(job)
  expect judge.keep_the_rules(job, tickets)
  for (place, mishap) in mishaps {
    if not tickets.is_empty() {
      befall(mishap, Int(place) % tickets.size, edit tickets, edit job)
    }
  }

  expect problems_in(job, tickets).is_empty() == judge.keep_the_rules(job, tickets)
}

// The sample's tickets, checked as they are before amending, against a job with these flaws.
fn unexplained(
  flawed: [Piece],
  spare: [Millimeters; 3],
  change: fn(edit List<Ticket>),
) -> List<Text> {
  problems_in(job_of([0, 0, 0, 2], 2, flawed, spare), changed(sample(), change), :amend)
}

test "further flaws and cloth are allowed before amending" {
  flawed = [front(2), back(4), each(front(1), back(2), front(4))]
  expect unexplained(flawed, [700, 0, each(400, 9000)], _ => {}).is_empty()
}

test "fewer flaws or less cloth aren't allowed before amending" {
  expect unexplained([back(4)], [700, 0, 400], _ => {})
    == ["bundle 1, M FRONT, layer 2: 01-002-01 is replaced, but isn't flawed"]
  expect unexplained([front(2)], [700, 0, 400], _ => {})
    == ["01-004-02 is on no ticket", "bundle 3: the garment in layer 4 is held, but needs no recut"]
  expect unexplained([front(2), back(4)], [699, 9000, 400], _ => {})
    == ["bundle 1, M FRONT, layer 2: R1 has too little spare cloth"]
}

test "a further flaw doesn't explain why its piece's ticket is lost or doubled" {
  flawed = [front(1), front(2), back(4)]
  expect unexplained(flawed, [9000, 0, 400], tickets => _ = tickets.remove(0))
    == ["bundle 1: the garment in layer 1 needs a recut, but isn't held"]
  expect unexplained(flawed, [9000, 0, 400], tickets => tickets.push(tickets[0]))
    == ["bundle 1, M FRONT, layer 1: 01-001-01 is already on a ticket"]
}
