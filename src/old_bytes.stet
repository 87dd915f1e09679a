// Proves that a flawless job from a single roll has the old printer's bytes.
import ./bundles { Bundle, comes_next, leave_no_gap }
import ./job { Job }
import ./lot { Lot, text_of }
import ./old_printer { print_from, print_job, print_part, print_parts }
import ./plan { make_plan }

pub proof fn simple_jobs_have_the_old_bytes(job: Job) {
  require job.is_simple()
  claim text_of(job, make_plan(job).lots) == print_job(job)

  plan = make_plan(job)
  prove every bundle in plan.bundles { not bundle.is_held }
  prove every bundle in plan.bundles { is_tied_as_of_old(job, bundle) }
  bundles_match(job, plan.bundles, job.stacks.size, 0)
}

// The lot for a part that has no flaw anywhere in the bundle.
pub spec fn whole_lot(job: Job, bundle: Bundle, index: Int, part: Int) -> Lot {
  Lot {
    kind: :to_sew,
    bundle: Size.of(index) else 0,
    stack: bundle.stack,
    part: Size.of(part) else 0,
    from: bundle.from,
    to: bundle.to,
    roll: job.layers.get(bundle.from)?.roll else 0,
  }
}

pub spec fn whole_lots_of_bundle(job: Job, bundle: Bundle, index: Int) -> [Lot] {
  stack = job.stacks.get(bundle.stack) else return []
  range_list(0, stack.parts.size).map(part => whole_lot(job, bundle, index, part))
}

// A lot for each part of each bundle, which is all that a flawless job has.
pub spec fn whole_lots(job: Job, bundles: [Bundle]) -> [Lot] {
  last = bundles.last() else return []
  whole_lots(job, bundles[..bundles.size - 1]) + whole_lots_of_bundle(job, last, bundles.size - 1)
}

// The bundle takes a full count of layers, or else the rest of its stack.
spec fn is_tied_as_of_old(job: Job, bundle: Bundle) -> Bool {
  bundle.stack < job.stacks.size
    and bundle.from < job.layers.size
    and bundle.to == min(bundle.from + job.bundle_size, job.layers.size)
}

// These bundles' tickets are what the old printer has printed when it gets to the next garment.
proof fn bundles_match(job: Job, bundles: [Bundle], stack: Int, layer: Int) {
  require job.is_simple() and bundles.size <= 99_999
  require every bundle in bundles { is_tied_as_of_old(job, bundle) }
  require leave_no_gap(job, bundles) and comes_next(job, bundles, stack, layer)
  claim text_of(job, whole_lots(job, bundles))
      + print_from(job, bundles.size + 1, stack + 1, layer + 1)
    == print_job(job)

  if bundles.last() is some(last) {
    index = bundles.size - 1
    earlier = bundles[..index]
    bundles_match(job, earlier, last.stack, last.from)
    parts = job.stacks[last.stack].parts.size
    parts_match(job, last, index, parts)

    // The old printer's next bundle is this one, and it goes on from where this one ends.
    prove print_from(job, index + 1, last.stack + 1, last.from + 1)
      == print_parts(job, index + 1, last.stack + 1, parts, last.from + 1, last.to)
        + print_from(job, index + 2, stack + 1, layer + 1)
  }
}

// A bundle's first `parts` tickets are the old printer's.
proof fn parts_match(job: Job, bundle: Bundle, index: Int, parts: Int) {
  require job.is_simple() and is_tied_as_of_old(job, bundle) and 0 <= index < 99_999
  require 0 <= parts <= job.stacks[bundle.stack].parts.size
  claim text_of(job, whole_lots_of_bundle(job, bundle, index)[..parts])
    == print_parts(job, index + 1, bundle.stack + 1, parts, bundle.from + 1, bundle.to)

  if parts > 0 {
    parts_match(job, bundle, index, parts - 1)
    prove whole_lot(job, bundle, index, parts - 1).text(job)
      == print_part(job, index + 1, bundle.stack + 1, parts, bundle.from + 1, bundle.to)
  }
}
