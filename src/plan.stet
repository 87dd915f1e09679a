// Works out the tickets for a job.
import ./bundles { Bundle }
import ./job { Job, Piece }
import ./recuts { Recuts }
import ./ticket { Ticket, hold_note, replacement_note }

pub type Kind = to_sew | held | replacement

// The pieces that go on one ticket: one part of a stack, from the layer `from` up to but not
// including `to`. `bundle` is an index in the plan's bundles, and `roll` in the job's rolls.
pub data Lot { kind: Kind, bundle: Size, stack: Size, part: Size, from: Size, to: Size, roll: Size }

pub data Plan { bundles: List<Bundle>, lots: List<Lot> }

// A ticket lists its layers as one range, so a flawed piece splits it in two. Its replacement
// comes between them, which is where it goes in the bundle.
fn lots_of_part(job: Job, chosen: Recuts, bundle: Bundle, index: Size, part: Size) -> List<Lot> {
  whole = Lot {
    kind: if bundle.is_held { :held } else { :to_sew },
    bundle: index,
    stack: bundle.stack,
    part,
    from: bundle.from,
    to: bundle.to,
    roll: job.layers[bundle.from].roll,
  }

  var lots = List<Lot>(), from = bundle.from
  for layer in bundle.from..bundle.to {
    piece = Piece { stack: bundle.stack, layer, part }
    if not job.is_flawed(piece) { continue }
    if from < layer { lots.push(Lot { ..whole, from, to: layer }) }
    from = layer + 1
    if chosen.by_piece.get(piece) is some(recut) {
      lots.push(Lot { ..whole, kind: :replacement, from: layer, to: layer + 1, roll: recut.roll })
    }
  }

  if from < bundle.to { lots.push(Lot { ..whole, from }) }
  lots
}

pub fn make_plan(job: Job) -> Plan {
  chosen = recuts.choose(job)
  divided = bundles.divide(job, chosen.incomplete)
  var lots = List<Lot>()
  for index, bundle in divided {
    for part in 0..job.stacks[bundle.stack].parts.size {
      lots.append(lots_of_part(job, chosen, bundle, index, part))
    }
  }

  Plan { bundles: divided, lots }
}

pub fn Lot.first_piece(self) -> Piece { Piece { stack: @stack, layer: @from, part: @part } }

pub fn Lot.ticket(self, job: Job) -> Ticket {
  stack = job.stacks[@stack]
  roll = job.rolls[@roll]
  Ticket {
    cut: job.cut,
    style: job.style,
    bundle: @bundle + 1,
    size: stack.size,
    stack: @stack + 1,
    part: @part + 1,
    part_name: stack.parts[@part].name,
    roll: roll.id,
    shade: roll.shade,
    first_layer: @from + 1,
    last_layer: @to,
    note: match @kind {
      :to_sew => ""
      :held => hold_note
      :replacement => replacement_note(@first_piece().id(), job.rolls[job.layers[@from].roll].id)
    },
  }
}
