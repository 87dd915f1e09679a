// A slow, plain judge of tickets, written from README.md and NOTES.md. It must not call the code
// that it checks.
import ./job { Job }
import ./print_model {
  tickets_from_print, held_replacing, hold, is_bad, layers_on, length, replacing,
}
import ./ticket { Ticket }

// One piece on one ticket, with its layer counted from 1.
data Entry { ticket: Ticket, layer: Int }

fn Entry.is_replacement(self) -> Bool {
  @ticket.note.starts_with("REPLACES") or @ticket.note.starts_with("HOLD REPL ")
}

fn Entry.is_held(self) -> Bool {
  @ticket.note == hold or @ticket.note.starts_with("HOLD REPL ")
}

fn Entry.is_true(self, job: Job) -> Bool {
  stack = job.stacks.get(@ticket.stack - 1) else return false
  part = stack.parts.get(@ticket.part - 1) else return false
  layer = job.layers.get(@layer - 1) else return false
  own = job.rolls[layer.roll]
  has_right_source = if is_bad(layer, part) {
    (@ticket.note == replacing(@ticket.stack, @layer, @ticket.part, own.id)
        or @ticket.note == held_replacing(@ticket.stack, @layer, @ticket.part, own.id))
      and job.rolls.any(roll => roll.id == @ticket.roll and roll.shade == own.shade)
  } else {
    @ticket.roll == own.id and not @is_replacement()
  }

  has_right_source
    and @ticket.shade == own.shade
    and (@ticket.cut == job.cut and @ticket.style == job.style)
    and (@ticket.size == stack.size and @ticket.part_name == part.name)
}

fn bundle_is_right(job: Job, entries: [Entry]) -> Bool {
  kinds = entries.map(each => (each.ticket.stack, job.layers[each.layer - 1].roll, each.is_held()))
  Set.of(kinds).size == 1 and Set.of(entries.map(each => each.layer)).size <= job.bundle_size
}

fn cloth_left(job: Job, entries: [Entry]) -> List<Int> {
  job.rolls.map(roll => {
    recuts = entries.filter(each => each.is_replacement() and each.ticket.roll == roll.id)
    roll.spare
      - recuts.sum(each => length(job.stacks[each.ticket.stack - 1].parts[each.ticket.part - 1]))
  })
}

fn garment_is_right(job: Job, stack: Size, layer: Size, all_entries: [Entry]) -> Bool {
  entries = all_entries.filter(each => each.ticket.stack == stack + 1 and each.layer == layer + 1)
  if Set.of(entries.map(each => each.ticket.bundle)).size > 1 { return false }

  var needed = 0
  for at, part in job.stacks[stack].parts {
    times = entries.count(each => each.ticket.part == at + 1)
    if times > 1 or (times == 0 and not is_bad(job.layers[layer], part)) { return false }
    if times == 0 { needed += length(part) }
  }

  if needed == 0 { return not entries.any(each => each.is_held()) }
  for at, left in cloth_left(job, all_entries) {
    is_in_shade = job.rolls[at].shade == job.rolls[job.layers[layer].roll].shade
    if is_in_shade and left >= needed { return false }
  }

  // Nor may there be cloth for the replacements that the plain planner would give its missing
  // parts.
  planned = tickets_from_print(job)
    .filter(each => each.stack == stack + 1 and each.first_layer == layer + 1)
    .filter(each => not entries.any(entry => entry.ticket.part == each.part))
    .map(ticket => Entry { ticket, layer: layer + 1 })
    .filter(each => each.is_replacement())
  if not planned.is_empty() and cloth_left(job, planned + all_entries).all(left => left >= 0) {
    return false
  }

  entries.all(each => each.is_held())
}

pub fn keep_the_rules(job: Job, tickets: [Ticket]) -> Bool {
  var entries = List<Entry>()
  for ticket in tickets {
    for layer in ticket.first_layer..=ticket.last_layer { entries.push(Entry { ticket, layer }) }
  }

  if not entries.all(each => each.is_true(job)) { return false }
  if cloth_left(job, entries).any(left => left < 0) { return false }
  for _, bundle in entries.group_by(each => each.ticket.bundle) {
    if not bundle_is_right(job, bundle) { return false }
  }

  for stack in 0..job.stacks.size {
    for layer in 0..job.layers.size {
      if not garment_is_right(job, stack, layer, entries) { return false }
    }
  }

  true
}

pub fn share_a_garment(a: Ticket, b: Ticket) -> Bool {
  a.stack == b.stack and a.first_layer <= b.last_layer and b.first_layer <= a.last_layer
}

// Returns what `trace` should say of these tickets without their job. It compares every pair.
pub fn clashes_among(tickets: [Ticket]) -> List<Text> {
  var lines = List<Text>()
  for at, ticket in tickets {
    earlier = tickets[..at].filter(each => each.cut == ticket.cut)
    in_other_shades = earlier.filter(each => each.shade != ticket.shade)
    problem = if earlier.any(each => each.part == ticket.part and share_a_garment(each, ticket)) {
      "repeats a piece"
    } else if in_other_shades.any(
      each => each.bundle == ticket.bundle or share_a_garment(each, ticket)
    ) {
      "mixes shades"
    } else {
      continue
    }

    place = "cut {ticket.cut}, bundle {ticket.bundle}, part {ticket.part.zero_pad(2)}"
    lines.push("problem: {place}, {layers_on(ticket)}: {problem}")
  }

  lines
}
