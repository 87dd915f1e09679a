// Works out the tickets for a job.
import ./bundles { Bundle }
import ./job { Garment, Job, Piece }
import ./ticket { Ticket, hold_note }

pub type Kind = to_sew | held

// The pieces that go on one ticket: one part of a stack, from the layer `from` up to but not
// including `to`. `bundle` is an index in the plan's bundles, and `roll` in the job's rolls.
pub data Lot { kind: Kind, bundle: Size, stack: Size, part: Size, from: Size, to: Size, roll: Size }

pub data Plan { bundles: List<Bundle>, lots: List<Lot> }

// A ticket lists its layers as one range, so a flawed piece splits it in two.
fn lots_of_part(job: Job, bundle: Bundle, index: Size, part: Size) -> List<Lot> {
  whole = Lot {
    kind: if bundle.is_held { :held } else { :to_sew },
    bundle: index,
    stack: bundle.stack,
    part,
    from: bundle.from,
    to: bundle.to,
    roll: job.layers[bundle.from].roll,
  }

  var lots = List<Lot>(), from = bundle.from
  for layer in bundle.from..bundle.to {
    piece = Piece { stack: bundle.stack, layer, part }
    if not job.is_flawed(piece) { continue }
    if from < layer { lots.push(Lot { ..whole, from, to: layer }) }
    from = layer + 1
  }

  if from < bundle.to { lots.push(Lot { ..whole, from }) }
  lots
}

fn incomplete_garments(job: Job) -> Set<Garment> {
  var incomplete = Set<Garment>()
  for stack in 0..job.stacks.size {
    for layer in 0..job.layers.size {
      garment = Garment { stack, layer }
      if not job.flawed_pieces(garment).is_empty() { incomplete.add(garment) }
    }
  }

  incomplete
}

pub fn make_plan(job: Job) -> Plan {
  divided = bundles.divide(job, incomplete_garments(job))
  var lots = List<Lot>()
  for index, bundle in divided {
    for part in 0..job.stacks[bundle.stack].parts.size {
      lots.append(lots_of_part(job, bundle, index, part))
    }
  }

  Plan { bundles: divided, lots }
}

pub fn Lot.ticket(self, job: Job) -> Ticket {
  stack = job.stacks[@stack]
  roll = job.rolls[@roll]
  Ticket {
    cut: job.cut,
    style: job.style,
    bundle: @bundle + 1,
    size: stack.size,
    stack: @stack + 1,
    part: @part + 1,
    part_name: stack.parts[@part].name,
    roll: roll.id,
    shade: roll.shade,
    first_layer: @from + 1,
    last_layer: @to,
    note: match @kind {
      :to_sew => ""
      :held => hold_note
    },
  }
}
