// Works out the tickets for a job.
import ./bundles { Bundle }
import ./job { Job, Piece }
import ./ticket { Ticket }

// The pieces that go on one ticket: one part of a stack, from the layer `from` up to but not
// including `to`. `bundle` is an index in the plan's bundles, and `roll` in the job's rolls.
pub data Lot { bundle: Size, stack: Size, part: Size, from: Size, to: Size, roll: Size }

pub data Plan { bundles: List<Bundle>, lots: List<Lot> }

pub fn make_plan(job: Job) -> Plan {
  divided = bundles.divide(job)
  var lots = List<Lot>()
  for index, bundle in divided {
    for part in 0..job.stacks[bundle.stack].parts.size {
      roll = job.layers[bundle.from].roll
      lots.push(Lot {
        bundle: index,
        stack: bundle.stack,
        part,
        from: bundle.from,
        to: bundle.to,
        roll,
      })
    }
  }

  Plan { bundles: divided, lots }
}

pub fn Lot.ticket(self, job: Job) -> Ticket {
  stack = job.stacks[@stack]
  roll = job.rolls[@roll]
  Ticket {
    cut: job.cut,
    style: job.style,
    bundle: @bundle + 1,
    size: stack.size,
    stack: @stack + 1,
    part: @part + 1,
    part_name: stack.parts[@part].name,
    roll: roll.id,
    shade: roll.shade,
    first_layer: @from + 1,
    last_layer: @to,
    note: "",
  }
}
