// A slow, plain planner for `print`, written from README.md and NOTES.md. It must not call the code
// that it checks.
import ./job { Job, Layer, Part }
import ./ticket { Ticket }

// Looks at every spot of the part.
pub fn is_bad(layer: Layer, part: Part) -> Bool {
  for x in part.along.0..=part.along.1 {
    for y in part.across.0..=part.across.1 {
      for flaw in layer.flaws {
        if flaw.along.0 <= x <= flaw.along.1 and flaw.across.0 <= y <= flaw.across.1 { return true }
      }
    }
  }

  false
}

pub fn length(part: Part) -> Int { part.along.1 - part.along.0 }

pub fn replacing(stack: Int, layer: Int, part: Int, roll: Str) -> Text {
  "REPLACES 0{stack}-00{layer}-0{part} OF {roll}"
}

pub fn held_replacing(stack: Int, layer: Int, part: Int, roll: Str) -> Text {
  "HOLD REPL 0{stack}-00{layer}-0{part} OF {roll}"
}

pub fn layers_on(ticket: Ticket) -> Text {
  (first, last) = (ticket.first_layer, ticket.last_layer)
  if first == last { "layer {first}" } else { "layers {first}-{last}" }
}

pub const hold = "HOLD: GARMENT INCOMPLETE"

pub type Source = own | recut(Size) | missing

// Returns where each part of the garment comes from, and takes the cloth for its recuts.
pub fn sources(job: Job, layer: Layer, parts: [Part], edit left: List<Int>) -> List<Source> {
  var found = List<Source>(), trial = copy left
  for part in parts {
    if not is_bad(layer, part) {
      found.push(:own)
      continue
    }

    choices = [layer.roll] + List.filled_by(job.rolls.size, at => Size(at))
    roll = choices.first_where(
      at => job.rolls[at].shade == job.rolls[layer.roll].shade and trial[at] >= length(part)
    ) else return parts.map(each => if is_bad(layer, each) { Source.missing } else { :own })
    trial[roll] -= length(part)
    found.push(:recut(roll))
  }

  left = trial
  found
}

// Returns the sizes of a run's bundles. To even them out, it deals the layers round like cards.
pub fn bundle_sizes(layers: Size, limit: Int, evens_out: Bool) -> List<Int> {
  var sizes = List<Int>()
  while sizes.size * limit < layers { sizes.push(0) }
  for layer in 0..layers {
    sizes[if evens_out { layer % sizes.size } else { layer / limit }] += 1
  }

  sizes
}

// Returns a ticket for each piece that's supplied, with bundles numbered as it goes.
fn single_tickets(job: Job, evens_out: Bool) -> List<Ticket> {
  var tickets = List<Ticket>(), bundle = 0
  var left: List<Int> = job.rolls.map(roll => Int(roll.spare))
  for stack_index, stack in job.stacks {
    garments = job.layers.map(layer => sources(job, layer, stack.parts, edit left))
    kinds = List.filled_by(garments.size, at => (job.layers[at].roll, garments[at].has(:missing)))
    var sizes = List<Int>(), room = 0
    for run in kinds.chunks_by(kind => kind) {
      sizes.append(bundle_sizes(run.size, job.bundle_size, evens_out))
    }

    for layer_index, layer in job.layers {
      found = garments[layer_index]
      is_held = found.has(:missing)
      if room == 0 {
        bundle += 1
        room = sizes.remove(0)
      }

      room -= 1
      for part_index, source in found {
        (roll, note) = match source {
          :missing => continue
          :own => (layer.roll, Text(if is_held { hold } else { "" }))
          :recut(roll) => (
            roll,
            replacing(stack_index + 1, layer_index + 1, part_index + 1, job.rolls[layer.roll].id),
          )
        }

        tickets.push(Ticket {
          cut: job.cut,
          style: job.style,
          bundle,
          size: stack.size,
          stack: stack_index + 1,
          part: part_index + 1,
          part_name: stack.parts[part_index].name,
          roll: job.rolls[roll].id,
          shade: job.rolls[roll].shade,
          first_layer: layer_index + 1,
          last_layer: layer_index + 1,
          note,
        })
      }
    }
  }

  tickets
}

// Neighboring pieces share a ticket if it says the same of both.
fn merged_tickets(job: Job, evens_out: Bool) -> List<Ticket> {
  var merged = List<Ticket>()
  for single in single_tickets(job, evens_out)
      .sorted_by(each => (each.bundle, each.part, each.first_layer)) {
    if edit merged.last() is some(below)
        and below.last_layer + 1 == single.first_layer
        and below
          == Ticket { ..single, first_layer: below.first_layer, last_layer: below.last_layer } {
      below.last_layer += 1
    } else {
      merged.push(single)
    }
  }

  merged
}

pub fn tickets_from_print(job: Job) -> List<Ticket> {
  rolls = Set.of(job.layers.map(layer => layer.roll))
  flaws = job.layers.sum(layer => layer.flaws.size)
  merged_tickets(job, evens_out: rolls.size > 1 or flaws > 0)
}

// What `print` gave before it evened bundles out. Such tickets are still in use.
pub fn uneven_tickets(job: Job) -> List<Ticket> { merged_tickets(job, evens_out: false) }
