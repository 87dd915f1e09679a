// Checks a set of tickets against their job. It goes by the rules and not by the plan, so it also
// accepts tickets that were bundled another way, and it's a second opinion on the planner.
import ./job { Garment, Job, Millimeters, Piece }
import ./problems { Problems }
import ./recuts { Recuts }
import ./ticket { BundleNumber, Ticket, held_replacement_note, replacement_note }

// The command that an audit is for. `amend` is given a job that may have more flaws and cloth than
// the tickets were made for, and puts right what those explain.
pub table Purpose | reports_flawed_pieces: Bool | reports_unused_cloth: Bool {
  trace           | true                        | true
  amend           | false                       | false
}

// What all the garments in a bundle have in common.
data BundleKind { stack: Size, roll: Size, is_held: Bool }
data SeenBundle { kind: BundleKind, garments: Int = 0 }
data SeenGarment { bundle: BundleNumber, is_held: Bool, parts: Set<Size> = Set() }

pub type Audit {
  job: read Job,
  purpose: Purpose,
  planned: Recuts,  // This only suggests how a garment could have been completed.
  cloth_left: List<Millimeters>,
  bundles: Map<BundleNumber, SeenBundle> = Map(),
  garments: Map<Garment, SeenGarment> = Map(),
  replaced: Set<Piece> = Set(),
  problems: Problems = Problems.new(),
}
  claim @cloth_left.size == @job.rolls.size and @planned.is_from_scratch(@job)

pub fn Audit.new(job: Job, purpose: Purpose) -> Audit {
  Audit {
    job,
    purpose,
    planned: recuts.choose_for_print(job),
    cloth_left: job.rolls.map(roll => roll.spare),
  }
}

pub fn Audit.has_problems(self) -> Bool { not @problems.is_empty() }

fn is_for_job(ticket: Ticket, job: Job) -> Bool {
  stack = job.stacks.get(ticket.stack - 1) else return false
  part = stack.parts.get(ticket.part - 1) else return false
  ticket.cut == job.cut
    and ticket.style == job.style
    and ticket.size == stack.size
    and ticket.part_name == part.name
    and ticket.last_layer <= job.layers.size
}

fn Audit.complain(edit self, ticket: Ticket, problem: Str) {
  @problems.add("{ticket.title()}: {problem}")
}

// Checks where the ticket says that the piece came from. `roll` is the one that the ticket names.
fn Audit.check_source(edit self, ticket: Ticket, piece: Piece, roll: Size) {
  proved require @job.has_piece(piece) and roll < @job.rolls.size

  own = @job.rolls[@job.layers[piece.layer].roll]
  if ticket.shade != own.shade {
    @complain(ticket, "{piece.id()} is in shade {ticket.shade}, and its garment in {own.shade}")
  }

  if not ticket.is_replacement() {
    if ticket.roll != own.id { @complain(ticket, "{piece.id()} was cut from {own.id}") }
    if @purpose.reports_flawed_pieces and @job.is_flawed(piece) {
      @complain(ticket, "{piece.id()} is flawed")
    }

    return
  }

  @replaced.add(piece)
  note = if ticket.is_held() {
    held_replacement_note(piece.stack + 1, piece.layer + 1, piece.part + 1, own.id)
  } else {
    replacement_note(piece.stack + 1, piece.layer + 1, piece.part + 1, own.id)
  }

  if ticket.note != note { @complain(ticket, "the note should be {note}") }
  if not @job.is_flawed(piece) {
    @complain(ticket, "{piece.id()} is replaced, but isn't flawed")
  }

  if @cloth_left[roll] >= @job.length_of(piece) {
    @cloth_left[roll] -= @job.length_of(piece)
  } else {
    @complain(ticket, "{ticket.roll} has too little spare cloth")
  }
}

// Checks the piece against the ones that are already in its garment and its bundle.
fn Audit.check_place(edit self, ticket: Ticket, piece: Piece) {
  proved require @job.has_piece(piece)

  garment = piece.garment()
  is_held = ticket.is_held()
  kind = BundleKind { stack: piece.stack, roll: @job.layers[piece.layer].roll, is_held }
  var problems = List<Text>()

  edit bundle = @bundles.get_or_insert(ticket.bundle, SeenBundle { kind })
  if bundle.kind != kind {
    problems.push("the bundle mixes stacks, rolls, or held and whole garments")
  }

  if not @garments.has(garment) {
    if bundle.garments == @job.bundle_size { problems.push("the bundle is too large") }
    bundle.garments += 1
  }

  edit seen = @garments.get_or_insert(garment, SeenGarment { bundle: ticket.bundle, is_held })
  if not seen.parts.add(piece.part) { problems.push("{piece.id()} is already on a ticket") }
  if seen.bundle != ticket.bundle {
    problems.push("the rest of {piece.id()}'s garment is in bundle {seen.bundle}")
  }

  for problem in problems { @complain(ticket, problem) }
}

pub fn Audit.add(edit self, ticket: Ticket) {
  if not is_for_job(ticket, @job) { return @complain(ticket, "this ticket isn't for this job") }
  roll = @job.rolls.find_where(each => each.id == ticket.roll and each.shade == ticket.shade)
    else return @complain(ticket, "the job has no roll {ticket.roll} in shade {ticket.shade}")

  for layer in ticket.first_layer..=ticket.last_layer {
    piece = Piece { stack: ticket.stack - 1, layer: layer - 1, part: ticket.part - 1 }
    @check_source(ticket, piece, roll)
    @check_place(ticket, piece)
  }
}

fn Audit.lacking(self, garment: Garment) -> List<Piece> {
  proved require @job.has_garment(garment)

  @job.flawed_pieces(garment).filter(piece => not @replaced.has(piece))
}

// Says whether one roll in the garment's shade has enough left over for all that it lacks.
fn Audit.could_recut_from_one_roll(self, garment: Garment) -> Bool {
  proved require @job.has_garment(garment)

  var needed: i128 = 0
  for piece in @lacking(garment) { needed += @job.length_of(piece) }
  shade = @job.rolls[@job.layers[garment.layer].roll].shade
  for index, roll in @job.rolls {
    if roll.shade == shade and @cloth_left[index] >= needed { return true }
  }

  false
}

// Says whether the rolls that the planner would recut the garment from still have the cloth.
// Choosing again from what's left could find a way that the planner missed, and so reject its own
// tickets.
fn Audit.could_recut_as_planned(self, garment: Garment) -> Bool {
  proved require @job.has_garment(garment)

  var left = copy @cloth_left
  @planned.follow(@lacking(garment), edit left) is not none
}

// A garment's pieces that have no ticket. A usable one is lost, and a flawed one needs a recut.
data Gaps { lost: List<Piece> = [], needs_recut: Bool = false }

fn Audit.gaps_in(self, garment: Garment) -> Gaps {
  proved require @job.has_garment(garment)
  claim every piece in result.lost { @job.has_piece(piece) }

  seen = @garments.get(garment)
  var gaps = Gaps {}
  for part in 0..@job.stacks[garment.stack].parts.size {
    if seen is some(found) and found.parts.has(part) { continue }
    piece = garment.piece(part)
    if @job.is_flawed(piece) { gaps.needs_recut = true } else { gaps.lost.push(piece) }
  }

  gaps
}

// The garment needs a recut. If it isn't even held, `check_hold` reports that instead.
fn Audit.check_for_unused_cloth(edit self, garment: Garment) {
  proved require @job.has_garment(garment)

  if not @could_recut_from_one_roll(garment) and not @could_recut_as_planned(garment) { return }
  place = "stack {garment.stack + 1}, layer {garment.layer + 1}"
  match @garments.get(garment)?.is_held {
    // A garment that's flawed all over has no tickets but its replacements, which may be lost.
    none => @problems.add("{place} has no replacements, though there is cloth for them")
    some(true) => @problems.add("{place} is held, though there is cloth to complete it")
    some(false) => {}
  }
}

fn Audit.check_hold(edit self, garment: Garment, needs_recut: Bool) {
  seen = @garments.get(garment) else return
  if seen.is_held == needs_recut { return }
  problem = if seen.is_held {
    "is held, but needs no recut"
  } else {
    "needs a recut, but isn't held"
  }

  @problems.add("bundle {seen.bundle}: the garment in layer {garment.layer + 1} {problem}")
}

fn Audit.check_garment(edit self, garment: Garment) {
  proved require @job.has_garment(garment)

  gaps = @gaps_in(garment)
  for piece in gaps.lost { @problems.add("{piece.id()} is on no ticket") }
  if gaps.needs_recut and @purpose.reports_unused_cloth { @check_for_unused_cloth(garment) }
  @check_hold(garment, gaps.needs_recut)
}

// Returns all the problems, including what no ticket covered.
pub fn Audit.finish(take self) -> Problems {
  for stack in 0..@job.stacks.size {
    for layer in 0..@job.layers.size { @check_garment(Garment { stack, layer }) }
  }

  take @problems
}
