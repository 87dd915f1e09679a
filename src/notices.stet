// What the cutter has to know beside the tickets: what to pull, move, take out, recut and hold,
// and which flaws may have been recorded wrongly.
import ./amendment { Amendment }
import ./job { Garment, Job, Piece }
import ./lot { Lot }
import ./plan { Plan }
import ./recuts

fn describe(job: Job, piece: Piece) -> Text {
  proved require job.has_piece(piece)

  "{piece.id()} {job.stacks[piece.stack].parts[piece.part].name}"
}

fn recut_notices(job: Job, lots: [Lot]) -> List<Text> {
  proved require every lot in lots { lot.is_printable(job) }

  lots.filter(lot => lot.kind is :replacement).map(lot => {
    piece = lot.first_piece()
    source = "{job.length_of(piece)} mm of {job.rolls[lot.roll].id}"
    "bundle {lot.bundle + 1}: recut {describe(job, piece)} from {source}"
  })
}

// The planner doesn't try every way to share several recuts among a shade's rolls, so then it can't
// say that the shade has too little.
fn shortage(shade: Str, pieces: Int) -> Text {
  if pieces == 1 {
    "too little of shade {shade}"
  } else {
    "no single roll of shade {shade} has enough left"
  }
}

fn hold_notice(job: Job, bundle: Size?, garment: Garment, lacking: [Piece]) -> Text {
  proved require job.has_garment(garment) and every piece in lacking { job.has_piece(piece) }

  place = if bundle is some(index) { "bundle {index + 1}" } else { "no bundle" }
  shade = job.rolls[job.layers[garment.layer].roll].shade
  names = lacking.map(piece => describe(job, piece)).join(", ")
  "{place}: HOLD, {shortage(shade, lacking.size)} to recut {names}"
}

fn hold_notices_for_print(job: Job, plan: Plan) -> List<Text> {
  proved require every bundle in plan.bundles { bundle.is_sound(job, plan.recuts.incomplete) }

  var notices = List<Text>()
  for index, bundle in plan.bundles {
    if not bundle.is_held { continue }
    for layer in bundle.from..bundle.to {
      garment = Garment { stack: bundle.stack, layer }
      notices.push(hold_notice(job, index, garment, job.flawed_pieces(garment)))
    }
  }

  notices
}

// A flaw may lie in the waste, but one that was measured in the wrong unit looks the same.
fn stray_flaw_notices(job: Job) -> List<Text> {
  var notices = List<Text>()
  for index, layer in job.layers {
    for flaw in layer.flaws {
      if job.stacks.any(stack => stack.parts.any(part => flaw.touches(part))) { continue }
      place = "{flaw.along.0} mm along and {flaw.across.0} mm across"
      notices.push("layer {index + 1}: the flaw at {place} touches no piece")
    }
  }

  notices
}

pub fn for_print(job: Job, plan: Plan) -> List<Text> {
  proved require every lot in plan.lots { lot.is_printable(job) }
  proved require every bundle in plan.bundles { bundle.is_sound(job, plan.recuts.incomplete) }

  recut_notices(job, plan.lots) + hold_notices_for_print(job, plan) + stray_flaw_notices(job)
}

// One of the notices tells the cutter to get this garment out of this bundle.
pub spec fn call_out(notices: [Text], garment: Garment, bundle: Size) -> Bool {
  any notice in notices {
    notice == "bundle {bundle + 1}: take out layer {garment.layer + 1}"
      or notice.starts_with("bundle {bundle + 1}: move layer {garment.layer + 1} to bundle ")
  }
}

// One of the notices pulls a ticket from this bundle, and gives this remark.
pub spec fn give_remark(notices: [Text], bundle: Size, remark: Str) -> Bool {
  any notice in notices {
    notice.starts_with("pull bundle {bundle + 1}, ") and notice.ends_with(", remark: {remark}")
  }
}

fn pull_notice(job: Job, lot: Lot) -> Text {
  proved require lot.is_printable(job)

  parts = job.stacks[lot.stack].parts
  shares_name = parts.count(part => part.name == parts[lot.part].name) > 1
  var notice = "pull {lot.ticket(job).title(with_part_number: shares_name)}"
  if lot.remark is some(remark) { notice.add(", remark: {remark}") }
  notice
}

fn departure_notices(amended: Amendment) -> List<Text> {
  claim every garment, was in amended.was {
    amended.outcome.places.get(garment)?.bundle == was.bundle
      or call_out(result, garment, was.bundle)
  }

  var notices = List<Text>()
  garments = amended.was.keys().sorted_by(each => (each.stack, each.layer))
  for done, garment in garments {
    invariant every each in garments[..done] {
      amended.outcome.places.get(each)?.bundle == amended.was[each].bundle
        or call_out(notices, each, amended.was[each].bundle)
    }

    (from, layer) = (amended.was[garment].bundle + 1, garment.layer + 1)
    match amended.outcome.places.get(garment) {
      none => notices.push("bundle {from}: take out layer {layer}")
      some(now) => if now.bundle + 1 != from {
        notices.push("bundle {from}: move layer {layer} to bundle {now.bundle + 1}")
      }
    }
  }

  notices
}

pub fn for_amend(job: Job, amended: Amendment) -> List<Text> {
  proved require amended.is_printable(job)

  // Every garment that leaves its bundle has a notice that names that bundle.
  claim every garment, was in amended.was {
    amended.outcome.places.get(garment)?.bundle == was.bundle
      or call_out(result, garment, was.bundle)
  }

  // No remark is pulled without a notice that gives it.
  claim every lot in amended.pulled {
    if lot.remark is some(remark) { give_remark(result, lot.bundle, remark) }
  }

  var notices = amended.pulled.map(lot => pull_notice(job, lot))
  notices.append(departure_notices(amended))
  notices.append(recut_notices(job, amended.to_cut))
  for garment in amended.outcome.recuts.incomplete {
    lacking = recuts.lacking(job, amended.outcome.recuts.by_piece, garment)
    notices.push(hold_notice(job, amended.outcome.places.get(garment)?.bundle, garment, lacking))
  }

  notices + stray_flaw_notices(job)
}
