// What the cutter has to know beside the tickets: what to recut, what to hold, and which flaws may
// have been recorded wrongly.
import ./job { Garment, Job, Piece }
import ./plan { Plan }

fn describe(job: Job, piece: Piece) -> Text {
  proved require job.has_piece(piece)

  "{piece.id()} {job.stacks[piece.stack].parts[piece.part].name}"
}

fn recut_notices(job: Job, plan: Plan) -> List<Text> {
  proved require every lot in plan.lots { lot.is_printable(job) }

  plan.lots.filter(lot => lot.kind is :replacement).map(lot => {
    piece = lot.first_piece()
    source = "{job.length_of(piece)} mm of {job.rolls[lot.roll].id}"
    "bundle {lot.bundle + 1}: recut {describe(job, piece)} from {source}"
  })
}

// The planner doesn't try every way to share several recuts among a shade's rolls, so then it can't
// say that the shade has too little.
fn shortage(shade: Str, pieces: Int) -> Text {
  if pieces == 1 {
    "too little of shade {shade}"
  } else {
    "no single roll of shade {shade} has enough left"
  }
}

fn hold_notices(job: Job, plan: Plan) -> List<Text> {
  proved require every bundle in plan.bundles { bundle.is_sound(job, plan.recuts.incomplete) }

  var notices = List<Text>()
  for index, bundle in plan.bundles {
    if not bundle.is_held { continue }
    shade = job.rolls[job.layers[bundle.from].roll].shade
    for layer in bundle.from..bundle.to {
      flawed = job.flawed_pieces(Garment { stack: bundle.stack, layer })
      names = flawed.map(piece => describe(job, piece)).join(", ")
      notices.push("bundle {index + 1}: HOLD, {shortage(shade, flawed.size)} to recut {names}")
    }
  }

  notices
}

// A flaw may lie in the waste, but one that was measured in the wrong unit looks the same.
fn stray_flaw_notices(job: Job) -> List<Text> {
  var notices = List<Text>()
  for index, layer in job.layers {
    for flaw in layer.flaws {
      if job.stacks.any(stack => stack.parts.any(part => flaw.touches(part))) { continue }
      place = "{flaw.along.0} mm along and {flaw.across.0} mm across"
      notices.push("layer {index + 1}: the flaw at {place} touches no piece")
    }
  }

  notices
}

pub fn for_cutter(job: Job, plan: Plan) -> List<Text> {
  proved require every lot in plan.lots { lot.is_printable(job) }
  proved require every bundle in plan.bundles { bundle.is_sound(job, plan.recuts.incomplete) }

  recut_notices(job, plan) + hold_notices(job, plan) + stray_flaw_notices(job)
}
