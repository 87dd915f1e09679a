// Why the promises follow from what each step of `amend` claims.
import ./amend_promises as promises
import ./amendment { Amendment, Outcome, could_be_in_use, has_good }
import ./job { Garment, Job, Piece }
import ./lot { Lot, once_if, times_listed }
import ./places { Place, is_anchored, join_none, move_only_to_unmix, share_a_bundle }
import ./recuts { Recut, is_supplied }
import ./shared_promises {
  are_bundled, are_from_one_roll, is_sound_set, list_pieces_once, tickets_never_clash,
}

// Each of these lots' garments has a place, and each place is that of one of its garment's lots.
pub spec fn are_places_of(lots: [Lot], placed: Map<Garment, Place>) -> Bool {
  (every garment: Garment {
    placed.has(garment) == any lot in lots { lot.covers(garment) }
  })
    and every garment, place in placed {
      any lot in lots {
        lot.covers(garment) and lot.bundle == place.bundle and lot.kind.is_held == place.is_held
      }
    }
}

// Each replacement among these lots is in `cut`, and nothing else is.
pub spec fn are_recuts_of(lots: [Lot], cut: Map<Piece, Recut>) -> Bool {
  (every lot in lots {
    if lot.kind.is_replacement { cut.has(lot.first_piece()) }
  })
    and every piece, recut in cut {
      any lot in lots {
        lot.kind.is_replacement and lot.has(piece) and lot.roll == recut.roll
      }
    }
}

// The lots are true, and list each usable piece and each replacement once.
spec fn ticket_all(job: Job, lots: [Lot], outcome: Outcome) -> Bool {
  (every lot in lots { outcome.agrees_with(job, lot) }) and every piece: Piece {
    times_listed(lots, piece) == once_if(is_supplied(job, outcome.recuts, piece))
  }
}

// Each new recut is listed once, and each other piece that's supplied as often as it was before.
pub spec fn lists_what_is_supplied(
  job: Job,
  before: [Lot],
  cut: Map<Piece, Recut>,
  amended: Amendment,
) -> Bool {
  (every piece: Piece {
    times_listed(amended.to_cut, piece)
      == once_if(amended.outcome.recuts.by_piece.has(piece) and not cut.has(piece))
  })
    and every piece: Piece {
      times_listed(amended.lots, piece)
        == times_listed(amended.to_cut, piece)
          + if is_supplied(job, amended.outcome.recuts, piece) {
            before.count(lot => has_good(job, lot, piece))
          } else {
            0
          }
    }
}

spec fn lie_in(lots: [Lot], placed: Map<Garment, Place>) -> Bool {
  every lot in lots {
    every garment: Garment {
      if lot.covers(garment) {
        placed.has(garment)
          and placed[garment].bundle == lot.bundle
          and placed[garment].is_held == lot.kind.is_held
      }
    }
  }
}

// Any two garments in one bundle are alike.
spec fn are_unmixed(job: Job, placed: Map<Garment, Place>) -> Bool {
  every x: Garment {
    every y: Garment {
      if x != y and share_a_bundle(placed, x, y) {
        x.stack == y.stack
          and are_from_one_roll(job, x, y)
          and placed[x].is_held == placed[y].is_held
      }
    }
  }
}

proof fn true_lots_lie_in_their_places(job: Job, lots: [Lot], outcome: Outcome) {
  require every lot in lots { outcome.agrees_with(job, lot) }
  claim lie_in(lots, outcome.places)

  prove every lot in lots {
    every garment: Garment {
      if lot.covers(garment) { outcome.agrees_on(job, lot, garment.piece(lot.part)) }
    }
  }
}

proof fn regrouping_mixes_nothing(
  job: Job,
  was: Map<Garment, Place>,
  holds: Map<Garment, Bool>,
  first_free: Int,
  now: Map<Garment, Place>,
) {
  require are_unmixed(job, was) and every _, place in was { place.bundle < first_free }
  require move_only_to_unmix(was, holds, first_free, now) and join_none(was, now)
  claim are_unmixed(job, now)
}

proof fn only_changed_garments_move(
  before: [Lot],
  after: [Lot],
  was: Map<Garment, Place>,
  holds: Map<Garment, Bool>,
  first_free: Int,
  now: Map<Garment, Place>,
) {
  require lie_in(before, was)
    and lie_in(after, now)
    and move_only_to_unmix(was, holds, first_free, now)
  require every lot in before { lot.bundle < first_free }
  require every garment, _ in holds {
    any lot in after { lot.covers(garment) }
  }

  claim promises.keep_bundles(before, after)

  // The garment that anchors a bundle keeps a ticket in it.
  prove every bundle: Int {
    if is_anchored(was, holds, bundle) {
      any lot in after { lot.bundle == bundle }
    }
  }
}

proof fn no_bundles_are_joined(
  before: [Lot],
  after: [Lot],
  was: Map<Garment, Place>,
  now: Map<Garment, Place>,
) {
  require are_places_of(before, was) and lie_in(after, now) and join_none(was, now)
  claim promises.only_split_bundles(before, after)
}

proof fn bundles_are_kept(
  job: Job,
  before: [Lot],
  after: [Lot],
  was: Map<Garment, Place>,
  holds: Map<Garment, Bool>,
  first_free: Int,
  outcome: Outcome,
) {
  require are_bundled(job, before)
    and are_places_of(before, was)
    and ticket_all(job, after, outcome)
  require every lot in before { lot.bundle < first_free }
  require every garment, _ in holds {
    any piece: Piece {
      piece.garment() == garment and is_supplied(job, outcome.recuts, piece)
    }
  }

  require move_only_to_unmix(was, holds, first_free, outcome.places)
    and join_none(was, outcome.places)
  claim are_bundled(job, after)
  claim promises.keep_bundles(before, after)
  claim promises.only_split_bundles(before, after)

  true_lots_lie_in_their_places(job, after, outcome)
  regrouping_mixes_nothing(job, was, holds, first_free, outcome.places)
  only_changed_garments_move(before, after, was, holds, first_free, outcome.places)
  no_bundles_are_joined(before, after, was, outcome.places)
}

proof fn good_pieces_are_listed_once(job: Job, lots: [Lot], cut: Map<Piece, Recut>, piece: Piece) {
  require could_be_in_use(job, lots) and list_pieces_once(job, lots) and are_recuts_of(lots, cut)
  claim lots.count(lot => has_good(job, lot, piece))
    == once_if(job.is_usable(piece) or cut.has(piece))

  prove lots.count(lot => has_good(job, lot, piece)) <= times_listed(lots, piece) <= 1
}

proof fn holds_are_true(job: Job, lots: [Lot], cut: Map<Piece, Recut>, outcome: Outcome) {
  require outcome.is_sound(job)
    and outcome.recuts.adds_to(job, cut)
    and ticket_all(job, lots, outcome)
  claim promises.hold_incomplete_garments(job, lots)

  true_lots_lie_in_their_places(job, lots, outcome)

  // The missing pieces are those of the incomplete garments that are flawed and weren't already
  // cut.
  prove every piece: Piece {
    (job.has_piece(piece) and times_listed(lots, piece) == 0)
      == (job.is_spoiled(piece)
        and not cut.has(piece)
        and outcome.recuts.incomplete.has(piece.garment()))
  }
}

proof fn recuts_are_kept(
  job: Job,
  before: [Lot],
  after: [Lot],
  to_cut: [Lot],
  cut: Map<Piece, Recut>,
  outcome: Outcome,
) {
  require could_be_in_use(job, before)
    and list_pieces_once(job, before)
    and are_recuts_of(before, cut)
  require outcome.recuts.adds_to(job, cut) and ticket_all(job, after, outcome)
  require every piece, _ in cut { times_listed(to_cut, piece) == 0 }
  claim promises.keep_recuts(before, after, to_cut)

  // No other lot lists a replacement's piece, so it's that lot's roll that was recorded.
  prove every lot in before {
    if lot.kind.is_replacement { cut[lot.first_piece()].roll == lot.roll }
  }
}

proof fn places_have_tickets(job: Job, before: [Lot], amended: Amendment) {
  require are_bundled(job, before) and are_places_of(before, amended.was)
  require ticket_all(job, amended.lots, amended.outcome)
  require every garment, _ in amended.outcome.places {
    any piece: Piece {
      piece.garment() == garment and is_supplied(job, amended.outcome.recuts, piece)
    }
  }

  claim promises.places_are_ticketed(before, amended)

  true_lots_lie_in_their_places(job, amended.lots, amended.outcome)
}

// The arguments are what `amend`'s steps gave, and the requirements are what those steps claim.
pub proof fn promises_follow(
  job: Job,
  before: [Lot],
  cut: Map<Piece, Recut>,
  holds: Map<Garment, Bool>,
  first_free: Int,
  amended: Amendment,
) {
  spec outcome = amended.outcome
  spec after = amended.lots

  require could_be_in_use(job, before) and every lot in before { lot.bundle < first_free }
  require are_recuts_of(before, cut) and outcome.recuts.adds_to(job, cut) and outcome.is_sound(job)
  require are_places_of(before, amended.was) and join_none(amended.was, outcome.places)
  require move_only_to_unmix(amended.was, holds, first_free, outcome.places)
  require every garment, _ in holds {
    any piece: Piece {
      piece.garment() == garment and is_supplied(job, outcome.recuts, piece)
    }
  }

  require every lot in after { outcome.agrees_with(job, lot) }
  require lists_what_is_supplied(job, before, cut, amended)

  claim if is_sound_set(job, before) { promises.are_kept_for_a_sound_set(job, before, amended) }

  if is_sound_set(job, before) {
    prove every piece: Piece {
      times_listed(after, piece) == once_if(is_supplied(job, outcome.recuts, piece))
    } by {
      good_pieces_are_listed_once(job, before, cut, piece)
    }

    holds_are_true(job, after, cut, outcome)
    recuts_are_kept(job, before, after, amended.to_cut, cut, outcome)
    bundles_are_kept(job, before, after, amended.was, holds, first_free, outcome)
    places_have_tickets(job, before, amended)
    tickets_never_clash(job, after)
  }
}
