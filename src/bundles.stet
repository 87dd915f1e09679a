// Decides where each stack breaks into bundles.
import ./job { Garment, Job }

// The garments of one stack, from the layer `from` up to but not including `to`. A held bundle
// is kept from sewing, because each of its garments lacks a piece.
pub data Bundle { stack: Size, from: Size, to: Size, is_held: Bool }

pub spec fn Bundle.has(self, garment: Garment) -> Bool {
  garment.stack == @stack and @from <= garment.layer < @to
}

pub spec fn Bundle.is_sound(self, job: Job, incomplete: Set<Garment>) -> Bool {
  @stack < job.stacks.size
    and @from < @to <= job.layers.size
    and @to - @from <= job.bundle_size
    and every layer in @from..@to {
      job.layers[layer].roll == job.layers[@from].roll
        and incomplete.has(Garment { stack: @stack, layer }) == @is_held
    }
}

pub spec fn are_in_order(bundles: [Bundle]) -> Bool {
  every i in 0..bundles.size {
    every j in 0..i { bundles[j].ends_by(bundles[i].stack, bundles[i].from) }
  }
}

spec fn Bundle.ends_by(self, stack: Int, layer: Int) -> Bool {
  @stack < stack or (@stack == stack and @to <= layer)
}

// The bundle couldn't have taken the next garment in its stack.
pub spec fn Bundle.is_full(self, job: Job, incomplete: Set<Garment>) -> Bool {
  @to >= job.layers.size
    or @to - @from == job.bundle_size
    or (@from < job.layers.size and job.layers[@to].roll != job.layers[@from].roll)
    or incomplete.has(Garment { stack: @stack, layer: @to }) != @is_held
}

// Says whether the garment at this stack and layer is the next one after these bundles.
pub spec fn comes_next(job: Job, bundles: [Bundle], stack: Int, layer: Int) -> Bool {
  last = bundles.last() else return stack == 0 and layer == 0
  if last.to == job.layers.size {
    stack == last.stack + 1 and layer == 0
  } else {
    stack == last.stack and layer == last.to
  }
}

pub spec fn leave_no_gap(job: Job, bundles: [Bundle]) -> Bool {
  every at, bundle in bundles { comes_next(job, bundles[..at], bundle.stack, bundle.from) }
}

// Returns the largest bundle that can start at this garment.
fn bundle_from(job: Job, incomplete: Set<Garment>, stack: Size, from: Size) -> Bundle {
  require stack < job.stacks.size and from < job.layers.size
  claim result.stack == stack and result.from == from and result.is_sound(job, incomplete)
  claim result.is_full(job, incomplete)

  is_held = incomplete.has(Garment { stack, layer: from })
  var to = from + 1
  while to < job.layers.size and to - from < job.bundle_size {
    if job.layers[to].roll != job.layers[from].roll { break }
    if incomplete.has(Garment { stack, layer: to }) != is_held { break }
    to += 1
  }

  Bundle { stack, from, to, is_held }
}

// Returns the bundles in the order that they're numbered: stack by stack, from the bottom up.
pub fn divide(job: Job, incomplete: Set<Garment>) -> List<Bundle> {
  claim every bundle in result { bundle.is_sound(job, incomplete) }

  // Each garment is in exactly one bundle.
  claim every garment: Garment {
    result.count(bundle => bundle.has(garment)) == if job.has_garment(garment) { 1 } else { 0 }
  }

  claim are_in_order(result)
  claim leave_no_gap(job, result) and comes_next(job, result, job.stacks.size, 0)
  claim every bundle in result { bundle.is_full(job, incomplete) }
  claim result.size <= job.stacks.size * job.layers.size

  var bundles = List<Bundle>()
  for stack in 0..job.stacks.size {
    var from: Size = 0
    while from < job.layers.size {
      invariant from <= job.layers.size and bundles.size <= stack * job.layers.size + from

      // Every bundle so far lies before the garment that the next one starts at.
      invariant are_in_order(bundles) and every bundle in bundles { bundle.ends_by(stack, from) }
      invariant leave_no_gap(job, bundles)
      invariant if from < job.layers.size {
        comes_next(job, bundles, stack, from)
      } else {
        comes_next(job, bundles, stack + 1, 0)
      }

      invariant every garment: Garment {
        is_done = garment.is_before(stack, from)
        bundles.count(bundle => bundle.has(garment))
          == if job.has_garment(garment) and is_done { 1 } else { 0 }
      }

      bundle = bundle_from(job, incomplete, stack, from)
      bundles.push(bundle)
      from = bundle.to
    }
  }

  bundles
}
