// Decides where each stack breaks into bundles. A run is all the neighboring layers of one stack
// that come from one roll, and whose garments are all whole or all held.
import ./job { BundleSize, Garment, Job }

// The garments of one stack, from the layer `from` up to but not including `to`. A held bundle
// is kept from sewing, because each of its garments lacks a piece.
pub data Bundle { stack: Size, from: Size, to: Size, is_held: Bool }

pub spec fn Bundle.has(self, garment: Garment) -> Bool {
  garment.stack == @stack and @from <= garment.layer < @to
}

pub spec fn Bundle.is_sound(self, job: Job, incomplete: Set<Garment>) -> Bool {
  @stack < job.stacks.size
    and @from < @to <= job.layers.size
    and @to - @from <= job.bundle_size
    and every layer in @from..@to {
      job.layers[layer].roll == job.layers[@from].roll
        and incomplete.has(Garment { stack: @stack, layer }) == @is_held
    }
}

pub spec fn are_in_order(bundles: [Bundle]) -> Bool {
  every i in 0..bundles.size {
    every j in 0..i { bundles[j].ends_by(bundles[i].stack, bundles[i].from) }
  }
}

spec fn Bundle.ends_by(self, stack: Int, layer: Int) -> Bool {
  @stack < stack or (@stack == stack and @to <= layer)
}

// The run that has the layer `from` goes on up to but not including `to`, and no further.
pub spec fn run_ends_at(
  job: Job,
  incomplete: Set<Garment>,
  stack: Size,
  from: Size,
  to: Size,
) -> Bool {
  from < to <= job.layers.size
    and (every layer in from..to { are_alike(job, incomplete, stack, from, layer) })
    and not are_alike(job, incomplete, stack, from, to)
}

// These two layers of the stack come from one roll, and are both whole or both held.
pub spec fn are_alike(job: Job, incomplete: Set<Garment>, stack: Size, a: Size, b: Size) -> Bool {
  a < job.layers.size
    and b < job.layers.size
    and job.layers[a].roll == job.layers[b].roll
    and incomplete.has(Garment { stack, layer: a }) == incomplete.has(Garment { stack, layer: b })
}

// The bundle has its share of what was left of its run.
pub spec fn Bundle.has_its_share(self, job: Job, incomplete: Set<Garment>) -> Bool {
  any end: Size {
    run_ends_at(job, incomplete, @stack, @from, end)
      and @to - @from == next_size(end - @from, job.bundle_size, job.is_simple())
  }
}

// Says whether the garment at this stack and layer is the next one after these bundles.
pub spec fn comes_next(job: Job, bundles: [Bundle], stack: Int, layer: Int) -> Bool {
  last = bundles.last() else return stack == 0 and layer == 0
  if last.to == job.layers.size {
    stack == last.stack + 1 and layer == 0
  } else {
    stack == last.stack and layer == last.to
  }
}

pub spec fn leave_no_gap(job: Job, bundles: [Bundle]) -> Bool {
  every at, bundle in bundles { comes_next(job, bundles[..at], bundle.stack, bundle.from) }
}

pub fn end_of_run(job: Job, incomplete: Set<Garment>, stack: Size, from: Size) -> Size {
  require from < job.layers.size
  claim run_ends_at(job, incomplete, stack, from, result)

  is_held = incomplete.has(Garment { stack, layer: from })
  var to = from + 1
  while to < job.layers.size {
    if job.layers[to].roll != job.layers[from].roll { break }
    if incomplete.has(Garment { stack, layer: to }) != is_held { break }
    to += 1
  }

  to
}

// Returns how many layers the next bundle takes, of those that are left in its run. Rounding an
// even share up puts the larger bundles nearer the table.
pub fn next_size(left: Size, limit: BundleSize, fills_bundles: Bool) -> Size {
  require left >= 1
  claim 1 <= result <= min(left, limit)

  if fills_bundles { return min(left, limit) }
  fewest_bundles = left.ceil_div(limit)
  left.ceil_div(fewest_bundles)
}

// Returns the bundles in the order that they're numbered: stack by stack, from the bottom up.
pub fn divide(job: Job, incomplete: Set<Garment>) -> List<Bundle> {
  claim every bundle in result { bundle.is_sound(job, incomplete) }

  // Each garment is in exactly one bundle.
  claim every garment: Garment {
    result.count(bundle => bundle.has(garment)) == if job.has_garment(garment) { 1 } else { 0 }
  }

  claim are_in_order(result)
  claim leave_no_gap(job, result) and comes_next(job, result, job.stacks.size, 0)
  claim every bundle in result { bundle.has_its_share(job, incomplete) }
  claim result.size <= job.stacks.size * job.layers.size

  // A flawless job from a single roll has to match the old printer, which doesn't even out.
  fills_bundles =
    job.layers.all(layer => layer.flaws.is_empty() and layer.roll == job.layers[0].roll)
  var bundles = List<Bundle>()
  for stack in 0..job.stacks.size {
    var from: Size = 0, run_end: Size = 0
    while from < job.layers.size {
      invariant from <= job.layers.size and bundles.size <= stack * job.layers.size + from
      invariant from == run_end or run_ends_at(job, incomplete, stack, from, run_end)

      // Every bundle so far lies before the garment that the next one starts at.
      invariant are_in_order(bundles) and every bundle in bundles { bundle.ends_by(stack, from) }
      invariant if from < job.layers.size {
        comes_next(job, bundles, stack, from)
      } else {
        comes_next(job, bundles, stack + 1, 0)
      }

      invariant every garment: Garment {
        is_done = garment.is_before(stack, from)
        bundles.count(bundle => bundle.has(garment))
          == if job.has_garment(garment) and is_done { 1 } else { 0 }
      }

      if from == run_end { run_end = end_of_run(job, incomplete, stack, from) }
      to = from + next_size(run_end - from, job.bundle_size, fills_bundles)
      is_held = incomplete.has(Garment { stack, layer: from })
      bundles.push(Bundle { stack, from, to, is_held })
      from = to
    }
  }

  bundles
}
