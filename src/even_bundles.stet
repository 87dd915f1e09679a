// Proves that each run is shared evenly among the fewest bundles.
import ./bundles {
  Bundle, are_alike, are_in_order, end_of_run, leave_no_gap, next_size, run_ends_at,
}
import ./job { BundleSize, Garment, Job }
import ./plan { make_plan }

// `low` and `high` are the indexes of any two bundles in one run.
pub proof fn runs_are_evened_out(job: Job, low: Size, high: Size) {
  spec plan = make_plan(job)

  require low <= high < plan.bundles.size

  spec lower = plan.bundles[low]
  spec upper = plan.bundles[high]

  require lower.stack == upper.stack and every layer in lower.from..upper.to {
    are_alike(job, plan.recuts.incomplete, lower.stack, lower.from, layer)
  }

  // No bundle is ever added, since one fewer couldn't hold these layers.
  claim (high - low) * job.bundle_size < upper.to - lower.from

  // The one that's nearer the table has as many layers, or one more.
  claim job.is_simple() or 0 <= (lower.to - lower.from) - (upper.to - upper.from) <= 1

  end = end_of_run(job, plan.recuts.incomplete, lower.stack, lower.from)
  follow_run(job, plan.recuts.incomplete, plan.bundles, low, high, end)
  compare_sizes(end - lower.from, end - upper.from, high - low, job.bundle_size, job.is_simple())
}

spec fn fewest(layers: Int, limit: BundleSize) -> Int { max(layers.ceil_div(limit), 1) }
spec fn largest(layers: Int, limit: BundleSize) -> Int { layers.ceil_div(fewest(layers, limit)) }
spec fn smallest(layers: Int, limit: BundleSize) -> Int { layers / fewest(layers, limit) }

// What's left of a run after some steps needs that many fewer bundles, and sharing it evenly gives
// no size that sharing the earlier layers wouldn't have.
spec fn are_steps_apart(
  before: Int,
  after: Int,
  steps: Int,
  limit: BundleSize,
  fills_bundles: Bool,
) -> Bool {
  fewest(after, limit) == fewest(before, limit) - steps
    and if not fills_bundles {
      smallest(before, limit) <= smallest(after, limit)
        and largest(after, limit) <= largest(before, limit)
    }
}

proof fn one_step(left: Size, limit: BundleSize, fills_bundles: Bool) {
  require left >= 1 and next_size(left, limit, fills_bundles) < left
  claim are_steps_apart(left, left - next_size(left, limit, fills_bundles), 1, limit, fills_bundles)
}

proof fn compare_sizes(
  before: Size,
  after: Size,
  steps: Int,
  limit: BundleSize,
  fills_bundles: Bool,
) {
  require 1 <= after <= before and are_steps_apart(before, after, steps, limit, fills_bundles)

  spec first = next_size(before, limit, fills_bundles)
  spec last = next_size(after, limit, fills_bundles)
  claim steps * limit < before - after + last
  claim fills_bundles or 0 <= first - last <= 1
}

proof fn follow_run(
  job: Job,
  incomplete: Set<Garment>,
  bundles: [Bundle],
  low: Size,
  high: Size,
  end: Size,
) {
  require are_in_order(bundles) and leave_no_gap(job, bundles)
  require every bundle in bundles {
    bundle.is_sound(job, incomplete) and bundle.has_its_share(job, incomplete)
  }

  require low <= high < bundles.size
  require run_ends_at(job, incomplete, bundles[low].stack, bundles[low].from, end)
  require bundles[high].stack == bundles[low].stack and bundles[high].from < end
  claim are_steps_apart(
    end - bundles[low].from,
    end - bundles[high].from,
    high - low,
    job.bundle_size,
    job.is_simple(),
  )
  decreases high - low

  if low < high {
    one_step(end - bundles[low].from, job.bundle_size, job.is_simple())
    follow_run(job, incomplete, bundles, low + 1, high, end)
  }
}
