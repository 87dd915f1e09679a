// A slow, plain planner, written from NOTES.md, and small jobs to try it on. It must not call the
// code that it checks.
import random
import ./job { Flaw, Job, Layer, Part, Roll, Stack }
import ./ticket { Ticket }

// The table is a small grid, so that flaws meet the edges of parts and spare cloth often runs out.
type Start = Int where 0 <= it <= 4
type Extent = Int where 0 <= it <= 2
type RollIndex = Int where 0 <= it <= 3
type SmallBundle = Int where 1 <= it <= 4
type Spare = Int where 0 <= it <= 7

data Patch { along: Start, length: Extent, across: Start, width: Extent }
type FewFlaws = List<Patch> where it.size <= 2
type FewParts = List<Patch> where 1 <= it.size <= 3
type FewStacks = List<FewParts> where 1 <= it.size <= 3
type FewLayers = List<(RollIndex, FewFlaws)> where 1 <= it.size <= 8

pub data Sketch {
  bundle_size: SmallBundle,
  spare: [Spare; 4],
  layers: FewLayers,
  stacks: FewStacks,
}

// Three rolls are in shade A, and the second roll is in shade a, which is another one.
pub fn Sketch.job(self) -> Job {
  Job {
    cut: "C1",
    style: "TEE",
    bundle_size: @bundle_size,
    rolls: List.filled_by(4, at => Roll {
      id: "R{at}",
      shade: if at == 1 { "a" } else { "A" },
      spare: @spare[at],
    }),
    layers: @layers.map(((roll, flaws)) => Layer { roll, flaws: flaws.map(patch => patch.flaw()) }),
    stacks: List.filled_by(@stacks.size, stack => Stack {
      size: "S{stack}",
      parts: List.filled_by(
        @stacks[stack].size,
        part => @stacks[stack][part].part("P{stack}{part}"),
      ),
    }),
  }
}

// Parts then often share a name, both within a stack and across stacks.
pub fn name_parts_alike(edit job: Job, edit rng: random.Rng) {
  for edit stack in job.stacks {
    for edit part in stack.parts { part.name = ["CUFF", "cuff", "CUFF 2"][rng.below(3)] }
  }
}

fn Patch.flaw(self) -> Flaw {
  Flaw { along: (@along, @along + @length), across: (@across, @across + @width) }
}

fn Patch.part(self, name: Str) -> Part {
  Part { name, along: (@along, @along + @length + 1), across: (@across, @across + @width + 1) }
}

// Looks at every spot of the part.
pub fn is_bad(layer: Layer, part: Part) -> Bool {
  for x in part.along.0..=part.along.1 {
    for y in part.across.0..=part.across.1 {
      for flaw in layer.flaws {
        if flaw.along.0 <= x <= flaw.along.1 and flaw.across.0 <= y <= flaw.across.1 { return true }
      }
    }
  }

  false
}

pub fn length(part: Part) -> Int { part.along.1 - part.along.0 }

pub fn replacing(stack: Int, layer: Int, part: Int, roll: Str) -> Text {
  "REPLACES 0{stack}-00{layer}-0{part} OF {roll}"
}

pub fn held_replacing(stack: Int, layer: Int, part: Int, roll: Str) -> Text {
  "HOLD REPL 0{stack}-00{layer}-0{part} OF {roll}"
}

pub fn layers_on(ticket: Ticket) -> Text {
  (first, last) = (ticket.first_layer, ticket.last_layer)
  if first == last { "layer {first}" } else { "layers {first}-{last}" }
}

pub const hold = "HOLD: GARMENT INCOMPLETE"

pub type Source = own | recut(Size) | missing

// Returns where each part of the garment comes from, and takes the cloth for its recuts.
pub fn sources(job: Job, layer: Layer, parts: [Part], edit left: List<Int>) -> List<Source> {
  var found = List<Source>(), trial = copy left
  for part in parts {
    if not is_bad(layer, part) {
      found.push(:own)
      continue
    }

    choices = [layer.roll] + List.filled_by(job.rolls.size, at => Size(at))
    roll = choices.first_where(
      at => job.rolls[at].shade == job.rolls[layer.roll].shade and trial[at] >= length(part)
    ) else return parts.map(each => if is_bad(layer, each) { Source.missing } else { :own })
    trial[roll] -= length(part)
    found.push(:recut(roll))
  }

  left = trial
  found
}

// Returns the sizes of a run's bundles. To even them out, it deals the layers round like cards.
pub fn bundle_sizes(layers: Size, limit: Int, evens_out: Bool) -> List<Int> {
  var sizes = List<Int>()
  while sizes.size * limit < layers { sizes.push(0) }
  for layer in 0..layers {
    sizes[if evens_out { layer % sizes.size } else { layer / limit }] += 1
  }

  sizes
}

// Returns a ticket for each piece that's supplied, with bundles numbered as it goes.
fn single_tickets(job: Job, evens_out: Bool) -> List<Ticket> {
  var tickets = List<Ticket>(), bundle = 0
  var left: List<Int> = job.rolls.map(roll => Int(roll.spare))
  for stack_index, stack in job.stacks {
    garments = job.layers.map(layer => sources(job, layer, stack.parts, edit left))
    kinds = List.filled_by(garments.size, at => (job.layers[at].roll, garments[at].has(:missing)))
    var sizes = List<Int>(), room = 0
    for run in kinds.chunks_by(kind => kind) {
      sizes.append(bundle_sizes(run.size, job.bundle_size, evens_out))
    }

    for layer_index, layer in job.layers {
      found = garments[layer_index]
      is_held = found.has(:missing)
      if room == 0 {
        bundle += 1
        room = sizes.remove(0)
      }

      room -= 1
      for part_index, source in found {
        (roll, note) = match source {
          :missing => continue
          :own => (layer.roll, Text(if is_held { hold } else { "" }))
          :recut(roll) => (
            roll,
            replacing(stack_index + 1, layer_index + 1, part_index + 1, job.rolls[layer.roll].id),
          )
        }

        tickets.push(Ticket {
          cut: job.cut,
          style: job.style,
          bundle,
          size: stack.size,
          stack: stack_index + 1,
          part: part_index + 1,
          part_name: stack.parts[part_index].name,
          roll: job.rolls[roll].id,
          shade: job.rolls[roll].shade,
          first_layer: layer_index + 1,
          last_layer: layer_index + 1,
          note,
        })
      }
    }
  }

  tickets
}

// Neighboring pieces share a ticket if it says the same of both.
fn merged_tickets(job: Job, evens_out: Bool) -> List<Ticket> {
  var merged = List<Ticket>()
  for single in single_tickets(job, evens_out)
      .sorted_by(each => (each.bundle, each.part, each.first_layer)) {
    if edit merged.last() is some(below)
        and below.last_layer + 1 == single.first_layer
        and below
          == Ticket { ..single, first_layer: below.first_layer, last_layer: below.last_layer } {
      below.last_layer += 1
    } else {
      merged.push(single)
    }
  }

  merged
}

pub fn tickets_from_print(job: Job) -> List<Ticket> {
  rolls = Set.of(job.layers.map(layer => layer.roll))
  flaws = job.layers.sum(layer => layer.flaws.size)
  merged_tickets(job, evens_out: rolls.size > 1 or flaws > 0)
}

// What `print` gave before it evened bundles out. Such tickets are still in use.
pub fn uneven_tickets(job: Job) -> List<Ticket> { merged_tickets(job, evens_out: false) }
