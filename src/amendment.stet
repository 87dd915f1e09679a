// Works out how the tickets in use change, when their job has more flaws or more cloth.
import ./job { Garment, Job, Piece }
import ./places { Place }
import ./plan { Lot, kind_of }
import ./recuts { Recut, Recuts }

// What becomes of each flawed piece, and of each garment that has anything to ticket.
pub data Outcome { recuts: Recuts, places: Map<Garment, Place> }

pub data Amendment {
  outcome: Outcome,
  was: Map<Garment, Place>,
  pulled: List<Lot>,  // These are in the order that they were given, and the rest in ticket order.
  to_cut: List<Lot>,  // The new replacements.
  issued: List<Lot>,  // All that weren't in use, including those.
  lots: List<Lot>,    // The whole amended set.
}

fn already_cut(job: Job, in_use: [Lot]) -> Map<Piece, Recut> {
  var cut = Map<Piece, Recut>()
  for lot in in_use {
    if not lot.kind.is_replacement { continue }
    piece = lot.first_piece()
    cut[piece] = Recut { roll: lot.roll, length: job.length_of(piece) }
  }

  cut
}

fn places_of(lots: [Lot]) -> Map<Garment, Place> {
  var found = Map<Garment, Place>()
  for lot in lots {
    place = Place { bundle: lot.bundle, is_held: lot.kind.is_held }
    for layer in lot.from..lot.to { found[Garment { stack: lot.stack, layer }] = place }
  }

  found
}

// Has each garment with a usable piece or a replacement, by stack and layer, and whether it's held.
fn holds_of(job: Job, chosen: Recuts) -> Map<Garment, Bool> {
  var holds = Map<Garment, Bool>()
  for stack in 0..job.stacks.size {
    for layer in 0..job.layers.size {
      garment = Garment { stack, layer }
      if recuts.lacking(job, chosen.by_piece, garment).size < job.stacks[stack].parts.size {
        holds[garment] = chosen.incomplete.has(garment)
      }
    }
  }

  holds
}

// Returns the lot that this piece would have to itself, or none if its garment lacks it.
fn Outcome.lot_for(self, job: Job, piece: Piece) -> Lot? {
  place = try @places.get(piece.garment())
  is_flawed = job.is_flawed(piece)
  Lot {
    kind: kind_of(place.is_held, is_flawed),
    bundle: place.bundle,
    stack: piece.stack,
    part: piece.part,
    from: piece.layer,
    to: piece.layer + 1,
    roll: if is_flawed {
      (try @recuts.by_piece.get(piece)).roll
    } else {
      job.layers[piece.layer].roll
    },
  }
}

fn say_the_same(a: Lot, b: Lot) -> Bool {
  a.kind == b.kind and a.bundle == b.bundle and a.roll == b.roll
}

fn Outcome.leaves_true(self, job: Job, lot: Lot) -> Bool {
  for layer in lot.from..lot.to {
    now = @lot_for(job, Piece { stack: lot.stack, layer, part: lot.part }) else return false
    if not say_the_same(lot, now) { return false }
  }

  true
}

// Returns the lots for a pulled ticket's good pieces. A new replacement isn't one of those.
fn Outcome.reissue(self, job: Job, pulled: Lot) -> List<Lot> {
  var lots = List<Lot>()
  for layer in pulled.from..pulled.to {
    now = @lot_for(job, Piece { stack: pulled.stack, layer, part: pulled.part }) else continue
    if now.kind.is_replacement != pulled.kind.is_replacement { continue }
    if edit lots.last() is some(below) and below.to == layer and say_the_same(below, now) {
      below.to += 1
    } else {
      lots.push(now)
    }
  }

  lots
}

fn Outcome.new_replacements(self, job: Job, cut: Map<Piece, Recut>) -> List<Lot> {
  @recuts.by_piece.keys().filter(piece => not cut.has(piece)).map(piece => {
    @lot_for(job, piece) else panic("a garment with a replacement has a place")
  })
}

fn in_ticket_order(take lots: List<Lot>) -> List<Lot> {
  lots.sort_by(lot => (lot.bundle, lot.part, lot.from))
  lots
}

// The lots in use have to have passed the audit, apart from what further flaws and cloth explain.
pub fn amend(job: Job, in_use: [Lot]) -> Amendment {
  cut = already_cut(job, in_use)
  chosen = recuts.choose_after(job, cut)
  was = places_of(in_use)
  first_free = if in_use.max_by(lot => lot.bundle) is some(highest) {
    highest.bundle + 1
  } else {
    0
  }

  outcome = Outcome {
    places: places.regroup(was, holds_of(job, chosen), first_free),
    recuts: chosen,
  }

  to_cut = in_ticket_order(outcome.new_replacements(job, cut))
  var kept = List<Lot>(), pulled = List<Lot>(), issued = copy to_cut
  for lot in in_use {
    if outcome.leaves_true(job, lot) {
      kept.push(lot)
    } else {
      pulled.push(lot)
      issued.append(outcome.reissue(job, lot))
    }
  }

  kept.extend(issued)
  Amendment {
    outcome,
    was,
    pulled,
    to_cut,
    issued: in_ticket_order(issued),
    lots: in_ticket_order(kept),
  }
}
