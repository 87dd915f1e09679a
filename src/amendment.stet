// Works out how the tickets in use change, when their job has more flaws or more cloth.
import ./amend_lemmas as lemmas
import ./amend_promises as promises
import ./job { Garment, Job, Piece }
import ./lot { Lot, kind_of, once_if, times_listed }
import ./places { Place }
import ./recuts { Recut, Recuts, are_replacements, is_supplied }
import ./shared_promises { is_sound_set }
import ./ticket { Ticket }

// What becomes of each flawed piece, and of each garment that has anything to ticket.
pub data Outcome { recuts: Recuts, places: Map<Garment, Place> }

pub data Amendment {
  outcome: Outcome,
  was: Map<Garment, Place>,
  pulled: List<Lot>,  // These are in the order that they were given, and the rest in ticket order.
  to_cut: List<Lot>,  // The new replacements.
  issued: List<Lot>,  // All that weren't in use, including those.
  lots: List<Lot>,    // The whole amended set.
}

pub spec fn could_be_in_use(job: Job, lots: [Lot]) -> Bool {
  every lot in lots { lot.could_be_in_use(job) }
}

// Each garment with anything to ticket has a place, which is held just if the garment is
// incomplete.
pub spec fn Outcome.is_sound(self, job: Job) -> Bool {
  are_replacements(job, @recuts.by_piece)
    and (every piece: Piece {
      if is_supplied(job, @recuts, piece) { @places.has(piece.garment()) }
    })
    and (every garment, place in @places {
      place.bundle < 99_999 and place.is_held == @recuts.incomplete.has(garment)
    })
}

// The lot has this piece's bundle, hold and roll, and is a replacement just if the piece is flawed.
pub spec fn Outcome.agrees_on(self, job: Job, lot: Lot, piece: Piece) -> Bool {
  job.has_piece(piece)
    and @places.get(piece.garment()) is some(place)
    and place.bundle == lot.bundle
    and place.is_held == lot.kind.is_held
    and lot.kind.is_replacement == job.is_spoiled(piece)
    and if lot.kind.is_replacement {
      @recuts.by_piece.get(piece) is some(recut) and recut.roll == lot.roll
    } else {
      job.layers[piece.layer].roll == lot.roll
    }
}

pub spec fn Outcome.agrees_with(self, job: Job, lot: Lot) -> Bool {
  lot.could_be_in_use(job) and every piece: Piece {
    if lot.has(piece) { @agrees_on(job, lot, piece) }
  }
}

// The lot stands for cloth that's still good: a usable piece, or a flawed one's replacement.
pub spec fn has_good(job: Job, lot: Lot, piece: Piece) -> Bool {
  lot.has(piece) and lot.kind.is_replacement == job.is_spoiled(piece)
}

// The amendment has what it takes to print its tickets and notices.
pub spec fn Amendment.is_printable(self, job: Job) -> Bool {
  (every lot in @pulled { lot.is_printable(job) })
    and (every lot in @to_cut { lot.is_printable(job) })
    and (every lot in @issued { lot.is_printable(job) })
    and (every lot in @lots { lot.is_printable(job) })
    and (every garment in @outcome.recuts.incomplete { job.has_garment(garment) })
}

// Returns the lot that prints as this ticket, or none if this job couldn't have had it.
pub fn lot_on(ticket: Ticket, job: Job) -> Lot? {
  claim if result is some(lot) { lot.could_be_in_use(job) and lot.ticket(job) == ticket }

  stack = try job.stacks.get(ticket.stack - 1)
  if ticket.part > stack.parts.size or ticket.last_layer > job.layers.size { return none }
  kind = kind_of(ticket.is_held(), ticket.is_replacement())
  lot = Lot {
    kind,
    bundle: ticket.bundle - 1,
    stack: ticket.stack - 1,
    part: ticket.part - 1,
    from: ticket.first_layer - 1,
    to: ticket.last_layer,
    roll: try job.rolls.find_where(roll => roll.id == ticket.roll),
    remark: if kind is :to_sew and not ticket.note.is_empty() {
      Frozen.of(ticket.note)
    } else {
      none
    },
  }

  if kind.is_replacement {
    own = job.rolls[job.layers[lot.from].roll]
    is_in_shade = job.rolls[lot.roll].shade == own.shade
    if ticket.quantity() > 1 or not is_in_shade or not job.is_flawed(lot.first_piece()) {
      return none
    }
  }

  if lot.ticket(job) == ticket { lot } else { none }
}

fn already_cut(job: Job, in_use: [Lot]) -> Map<Piece, Recut> {
  proved require could_be_in_use(job, in_use)
  claim are_replacements(job, result) and lemmas.are_recuts_of(in_use, result)

  var cut = Map<Piece, Recut>()
  for lot in in_use {
    if not lot.kind.is_replacement { continue }
    piece = lot.first_piece()
    cut[piece] = Recut { roll: lot.roll, length: job.length_of(piece) }
  }

  cut
}

fn places_of(lots: [Lot]) -> Map<Garment, Place> {
  claim lemmas.are_places_of(lots, result)

  var found = Map<Garment, Place>()
  for lot in lots {
    place = Place { bundle: lot.bundle, is_held: lot.kind.is_held }
    for layer in lot.from..lot.to { found[Garment { stack: lot.stack, layer }] = place }
  }

  found
}

fn has_any_piece(job: Job, chosen: Recuts, garment: Garment) -> Bool {
  proved require job.has_garment(garment) and are_replacements(job, chosen.by_piece)
  claim result == any piece: Piece {
    piece.garment() == garment and is_supplied(job, chosen, piece)
  }

  for part in 0..job.stacks[garment.stack].parts.size {
    invariant every piece: Piece {
      not (piece.garment() == garment and piece.part < part and is_supplied(job, chosen, piece))
    }

    piece = garment.piece(part)
    if not job.is_flawed(piece) or chosen.by_piece.has(piece) { return true }
  }

  false
}

// Has each garment with a usable piece or a replacement, by stack and layer, and whether it's held.
fn holds_of(job: Job, chosen: Recuts) -> Map<Garment, Bool> {
  proved require are_replacements(job, chosen.by_piece)
  claim every piece: Piece {
    if is_supplied(job, chosen, piece) { result.has(piece.garment()) }
  }

  claim every garment, is_held in result {
    is_held == chosen.incomplete.has(garment) and any piece: Piece {
      piece.garment() == garment and is_supplied(job, chosen, piece)
    }
  }

  var holds = Map<Garment, Bool>()
  for stack in 0..job.stacks.size {
    for layer in 0..job.layers.size {
      invariant every piece: Piece {
        if piece.garment().is_before(stack, layer) and is_supplied(job, chosen, piece) {
          holds.has(piece.garment())
        }
      }

      garment = Garment { stack, layer }
      if has_any_piece(job, chosen, garment) { holds[garment] = chosen.incomplete.has(garment) }
    }
  }

  holds
}

// Returns the lot that this piece would have to itself, or none if its garment lacks it.
fn Outcome.lot_for(self, job: Job, piece: Piece) -> Lot? {
  proved require @is_sound(job) and job.has_piece(piece)
  claim (result is not none) == is_supplied(job, @recuts, piece)
  claim if result is some(lot) {
    lot.first_piece() == piece and lot.to == piece.layer + 1 and @agrees_with(job, lot)
  }

  place = try @places.get(piece.garment())
  is_flawed = job.is_flawed(piece)
  Lot {
    kind: kind_of(place.is_held, is_flawed),
    bundle: place.bundle,
    stack: piece.stack,
    part: piece.part,
    from: piece.layer,
    to: piece.layer + 1,
    roll: if is_flawed {
      (try @recuts.by_piece.get(piece)).roll
    } else {
      job.layers[piece.layer].roll
    },
  }
}

fn say_the_same(a: Lot, b: Lot) -> Bool {
  a.kind == b.kind and a.bundle == b.bundle and a.roll == b.roll
}

fn Outcome.leaves_true(self, job: Job, lot: Lot) -> Bool {
  proved require @is_sound(job) and lot.could_be_in_use(job)
  claim result == @agrees_with(job, lot)

  for layer in lot.from..lot.to {
    now = @lot_for(job, Piece { stack: lot.stack, layer, part: lot.part }) else return false
    if not say_the_same(lot, now) { return false }
  }

  true
}

// Returns the lots for a pulled ticket's good pieces. A new replacement isn't one of those.
// They get its remark, unless they have a note of their own.
fn Outcome.reissue(self, job: Job, pulled: Lot) -> List<Lot> {
  proved require @is_sound(job) and pulled.could_be_in_use(job)
  claim every lot in result { @agrees_with(job, lot) }
  claim every lot in result {
    pulled.includes(lot) and if lot.kind is :to_sew { lot.remark == pulled.remark }
  }

  claim every piece: Piece {
    times_listed(result, piece)
      == once_if(has_good(job, pulled, piece) and is_supplied(job, @recuts, piece))
  }

  var lots = List<Lot>()
  for layer in pulled.from..pulled.to {
    invariant every lot in lots {
      @agrees_with(job, lot)
        and pulled.includes(lot)
        and lot.to <= layer
        and if lot.kind is :to_sew { lot.remark == pulled.remark }
    }

    invariant every piece: Piece {
      times_listed(lots, piece) == once_if(
        piece.layer < layer and has_good(job, pulled, piece) and is_supplied(job, @recuts, piece)
      )
    }

    now = @lot_for(job, Piece { stack: pulled.stack, layer, part: pulled.part }) else continue
    if now.kind.is_replacement != pulled.kind.is_replacement { continue }
    if edit lots.last() is some(below) and below.to == layer and say_the_same(below, now) {
      below.to += 1
    } else {
      lots.push(if now.kind is :to_sew { Lot { ..now, remark: pulled.remark } } else { now })
    }
  }

  lots
}

fn Outcome.new_replacements(self, job: Job, cut: Map<Piece, Recut>) -> List<Lot> {
  proved require @is_sound(job)
  claim every lot in result { @agrees_with(job, lot) and lot.kind.is_replacement }
  claim every piece: Piece {
    times_listed(result, piece) == once_if(@recuts.by_piece.has(piece) and not cut.has(piece))
  }

  var lots = List<Lot>()
  for piece, _ in @recuts.by_piece {
    invariant every other: Piece {
      times_listed(lots, other)
        == once_if(@recuts.by_piece.has(other) and not _rest.has(other) and not cut.has(other))
    }

    if cut.has(piece) { continue }
    lots.push(@lot_for(job, piece) else panic("a garment with a replacement has a place"))
  }

  lots
}

fn in_ticket_order(take lots: List<Lot>) -> List<Lot> {
  claim is_permutation(result, old lots)

  lots.sort_by(lot => (lot.bundle, lot.part, lot.from))
  lots
}

fn first_free_bundle(lots: [Lot]) -> Size {
  proved require every lot in lots { lot.bundle < 99_999 }
  claim every lot in lots { lot.bundle < result }

  if lots.max_by(lot => lot.bundle) is some(highest) { highest.bundle + 1 } else { 0 }
}

// Keeps the lots that are still true, and pulls the rest.
fn carry_out(
  job: Job,
  in_use: [Lot],
  cut: Map<Piece, Recut>,
  take was: Map<Garment, Place>,
  take outcome: Outcome,
) -> Amendment {
  proved require could_be_in_use(job, in_use) and outcome.is_sound(job)
  claim identical(result.outcome, old outcome) and identical(result.was, old was)
  claim could_be_in_use(job, result.pulled)
    and could_be_in_use(job, result.to_cut)
    and could_be_in_use(job, result.issued)
  claim every lot in result.lots { result.outcome.agrees_with(job, lot) }
  claim every lot in in_use {
    if result.outcome.agrees_with(job, lot) { result.lots.has(lot) } else { result.pulled.has(lot) }
  }

  claim promises.pass_on_remarks(in_use, result.lots)
  claim lemmas.lists_what_is_supplied(job, in_use, cut, result)

  to_cut = in_ticket_order(outcome.new_replacements(job, cut))
  var kept = List<Lot>(), pulled = List<Lot>(), issued = copy to_cut
  for done, lot in in_use {
    invariant could_be_in_use(job, pulled)
    invariant every each in kept { outcome.agrees_with(job, each) }
    invariant every each in issued { outcome.agrees_with(job, each) }
    invariant every each in in_use[..done] {
      if outcome.agrees_with(job, each) { kept.has(each) } else { pulled.has(each) }
    }

    invariant promises.pass_on_remarks(in_use, kept) and promises.pass_on_remarks(in_use, issued)
    invariant every piece: Piece {
      times_listed(kept, piece) + times_listed(issued, piece)
        == times_listed(to_cut, piece)
          + if is_supplied(job, outcome.recuts, piece) {
            in_use[..done].count(each => has_good(job, each, piece))
          } else {
            0
          }
    }

    if outcome.leaves_true(job, lot) {
      kept.push(lot)
    } else {
      pulled.push(lot)
      issued.append(outcome.reissue(job, lot))
    }
  }

  kept.extend(issued)
  Amendment {
    outcome,
    was,
    pulled,
    to_cut,
    issued: in_ticket_order(issued),
    lots: in_ticket_order(kept),
  }
}

// The lots in use have to have passed the audit for `amend`, which checks that they're a sound set.
pub fn amend(job: Job, in_use: [Lot]) -> Amendment {
  proved require could_be_in_use(job, in_use)
  claim if succeeds { result.is_printable(job) }
  claim if succeeds { promises.are_kept_for_any_set(job, in_use, result) }
  claim if succeeds and is_sound_set(job, in_use) {
    promises.are_kept_for_a_sound_set(job, in_use, result)
  }

  cut = already_cut(job, in_use)
  chosen = recuts.choose_for_amend(job, cut)
  was = places_of(in_use)
  holds = holds_of(job, chosen)
  first_free = first_free_bundle(in_use)
  outcome = Outcome { recuts: chosen, places: places.regroup(was, holds, first_free) }
  amended = carry_out(job, in_use, cut, was, outcome)

  proof lemmas.promises_follow(job, in_use, cut, holds, first_free, amended)
  amended
}
