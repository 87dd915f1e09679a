// A slow, plain amender, written from README.md and the rules for amending in NOTES.md. It must not
// call the code that it checks.
import ./job { Job }
import ./print_model {
  tickets_from_print, held_replacing, hold, is_bad, layers_on, length, replacing, sources,
}
import ./ticket { Ticket }

// A garment as the tickets in use leave it. Stacks, layers and parts count from 1.
data Entry {
  stack: Int,
  layer: Int,
  was: Ticket?,             // This is any one of its tickets.
  recuts: Map<Int, Text>,   // Each replaced part's roll.
  remarks: Map<Int, Text>,  // Each part's remark, if it has one.
  lacks: List<Int>,
  bundle: Int? = none,
}

fn Entry.is_held(self) -> Bool { not @lacks.is_empty() }

fn Entry.has_changed(self) -> Bool { @was.map(says_held) != @is_held() }

fn says_held(ticket: Ticket) -> Bool {
  ticket.note == hold or ticket.note.starts_with("HOLD REPL ")
}

pub fn is_replacement(ticket: Ticket) -> Bool { ticket.note.contains("REPL") }

pub fn has_remark(ticket: Ticket) -> Bool {
  ticket.note != "" and not says_held(ticket) and not is_replacement(ticket)
}

pub fn covers(ticket: Ticket, stack: Int, layer: Int) -> Bool {
  ticket.stack == stack and ticket.first_layer <= layer <= ticket.last_layer
}

fn entries_of(job: Job, tickets: [Ticket]) -> List<Entry> {
  var entries = List<Entry>()
  for stack in 1..=job.stacks.size {
    for layer in 1..=job.layers.size {
      own = tickets.filter(each => covers(each, stack, layer))
      recuts = Map.of(own.filter(is_replacement), each => (Int(each.part), Text(each.roll)))
      remarks = Map.of(own.filter(has_remark), each => (Int(each.part), Text(each.note)))
      var lacks = List<Int>()
      for at, part in job.stacks[stack - 1].parts {
        if is_bad(job.layers[layer - 1], part) and not recuts.has(at + 1) { lacks.push(at + 1) }
      }

      entries.push(Entry { stack, layer, was: own.first(), recuts, remarks, lacks })
    }
  }

  entries
}

fn cloth_left(job: Job, entries: [Entry]) -> List<Int> {
  job.rolls.map(roll => {
    var left = Int(roll.spare)
    for entry in entries {
      for part, id in entry.recuts {
        if id == roll.id { left -= length(job.stacks[entry.stack - 1].parts[part - 1]) }
      }
    }

    left
  })
}

// Returns a roll for each part that the garment lacks: as print chooses, or else as print chose.
fn rolls_for(job: Job, entry: Entry, take left: List<Int>) -> List<Text> {
  parts = entry.lacks.map(part => job.stacks[entry.stack - 1].parts[part - 1])
  found = sources(job, job.layers[entry.layer - 1], parts, edit left)
  if not found.has(:missing) {
    return found.filter_map(each => if each is :recut(at) { Text(job.rolls[at].id) } else { none })
  }

  tickets_from_print(job)
    .filter(each => covers(each, entry.stack, entry.layer) and entry.lacks.has(each.part))
    .map(each => Text(each.roll))
}

fn give_cloth(job: Job, edit entries: List<Entry>) {
  for at in 0..entries.size {
    rolls = rolls_for(job, entries[at], cloth_left(job, entries))
    if rolls.is_empty() { continue }
    var trial = copy entries
    for index, part in entries[at].lacks { trial[at].recuts[part] = rolls[index] }
    trial[at].lacks.clear()
    if cloth_left(job, trial).all(left => left >= 0) { entries = trial }
  }
}

fn give_bundles(job: Job, tickets: [Ticket], edit entries: List<Entry>) {
  entries.retain(each => each.lacks.size < job.stacks[each.stack - 1].parts.size)
  var highest = tickets.map(each => Int(each.bundle)).max() else 0
  for at in 0..entries.size {
    entry = copy entries[at]
    mates = entries.filter(each => entry.was is not none and each.was?.bundle == entry.was?.bundle)
    is_mixed = mates.any(each => each.is_held() != entry.is_held())
    if entry.was is some(was) and not (is_mixed and entry.has_changed()) {
      entries[at].bundle = was.bundle
    } else if mates.first_where(each => each.has_changed()) is some(first) and first != entry {
      entries[at].bundle = first.bundle
    } else {
      highest += 1
      entries[at].bundle = highest
    }
  }
}

// Returns a ticket for each piece that the garment has.
fn singles_of(job: Job, entry: Entry) -> List<Ticket> {
  stack = job.stacks[entry.stack - 1]
  own = job.rolls[job.layers[entry.layer - 1].roll]
  var singles = List<Ticket>()
  for part in 1..=stack.parts.size {
    if entry.lacks.has(part) { continue }
    singles.push(Ticket {
      cut: job.cut,
      style: job.style,
      bundle: entry.bundle else panic("it has a piece"),
      size: stack.size,
      stack: entry.stack,
      part,
      part_name: stack.parts[part - 1].name,
      roll: entry.recuts.get(part) else own.id,
      shade: own.shade,
      first_layer: entry.layer,
      last_layer: entry.layer,
      note: match (entry.recuts.has(part), entry.is_held()) {
        (false, false) => entry.remarks.get(part) else ""
        (false, true) => hold
        (true, false) => replacing(entry.stack, entry.layer, part, own.id)
        (true, true) => held_replacing(entry.stack, entry.layer, part, own.id)
      },
    })
  }

  singles
}

// Neighboring pieces share a ticket if they did before, and it says the same of both. So a ticket
// that's still true comes out as it was.
pub fn tickets_from_amend(job: Job, tickets: [Ticket]) -> List<Ticket> {
  var entries = entries_of(job, tickets)
  give_cloth(job, edit entries)
  give_bundles(job, tickets, edit entries)

  var merged = List<Ticket>()
  singles = entries.flat_map(entry => singles_of(job, entry))
  for single in singles.sorted_by(each => (each.bundle, each.part, each.first_layer)) {
    shared_one = tickets.any(
      each => each.part == single.part
        and covers(each, single.stack, single.first_layer)
        and each.first_layer < single.first_layer
    )
    if edit merged.last() is some(below)
        and shared_one
        and below.last_layer + 1 == single.first_layer
        and below
          == Ticket { ..single, first_layer: below.first_layer, last_layer: below.last_layer } {
      below.last_layer += 1
    } else {
      merged.push(single)
    }
  }

  merged
}

// Returns a notice for each ticket that's no longer in the set.
pub fn pulls(job: Job, before: [Ticket], after: [Ticket]) -> List<Text> {
  before.filter(each => not after.has(each)).map(each => {
    var notice = "pull bundle {each.bundle}, {each.size} {each.part_name}"
    for at, part in job.stacks[each.stack - 1].parts {
      if at + 1 != each.part and part.name == each.part_name {
        notice.add(" (part 0{each.part})")
        break
      }
    }

    notice.add(", {layers_on(each)}")
    if has_remark(each) { notice.add(", remark: {each.note}") }
    notice
  })
}

// Returns a notice for each garment that isn't in the bundle that it was in.
pub fn departures(job: Job, before: [Ticket], after: [Ticket]) -> List<Text> {
  var notices = List<Text>()
  for stack in 1..=job.stacks.size {
    for layer in 1..=job.layers.size {
      was = before.first_where(each => covers(each, stack, layer)) else continue
      match after.first_where(each => covers(each, stack, layer)) {
        none => notices.push("bundle {was.bundle}: take out layer {layer}")
        some(now) => if now.bundle != was.bundle {
          notices.push("bundle {was.bundle}: move layer {layer} to bundle {now.bundle}")
        }
      }
    }
  }

  notices
}
