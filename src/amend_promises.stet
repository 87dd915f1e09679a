// What the sewing floor relies on when tickets are amended. `amend` claims the first two of these,
// which list the others.
import ./amendment { Amendment, amend, could_be_in_use }
import ./job { Garment, Job, Piece }
import ./lot { Lot, times_listed }
import ./notices { call_out, for_amend, give_remark }
import ./recuts { Recuts }
import ./shared_promises { is_sound_set, name_their_rolls, never_clash }

pub spec fn are_kept_for_any_set(job: Job, before: [Lot], amended: Amendment) -> Bool {
  name_their_rolls(job, amended.lots)
    and are_within_spare(job, amended.lots, amended.outcome.recuts)
    and keep_or_pull(job, before, amended)
    and pass_on_remarks(before, amended.lots)
}

// The amended set is sound too, so these hold however often it's amended.
pub spec fn are_kept_for_a_sound_set(job: Job, before: [Lot], amended: Amendment) -> Bool {
  is_sound_set(job, amended.lots)
    and never_clash(job, amended.lots)
    and hold_incomplete_garments(job, amended.lots)
    and keep_recuts(before, amended.lots, amended.to_cut)
    and keep_bundles(before, amended.lots)
    and only_split_bundles(before, amended.lots)
    and places_are_ticketed(before, amended)
}

// A lot that's still true stays as it is, and any that doesn't stay is pulled.
spec fn keep_or_pull(job: Job, before: [Lot], amended: Amendment) -> Bool {
  every lot in before {
    amended.lots.has(lot) or (amended.pulled.has(lot) and not amended.outcome.agrees_with(job, lot))
  }
}

// A ticket is held just when some part of its garment is on no ticket.
pub spec fn hold_incomplete_garments(job: Job, lots: [Lot]) -> Bool {
  every lot in lots {
    every garment: Garment {
      if lot.covers(garment) {
        lot.kind.is_held == any piece: Piece {
          piece.garment() == garment and job.has_piece(piece) and times_listed(lots, piece) == 0
        }
      }
    }
  }
}

// Each replacement, old or new, is counted against its roll, and no roll has too little.
spec fn are_within_spare(job: Job, lots: [Lot], counted: Recuts) -> Bool {
  counted.is_within_spare(job) and every lot in lots {
    if lot.kind.is_replacement {
      counted.by_piece.get(lot.first_piece()) is some(recut)
        and recut.roll == lot.roll
        and recut.length == job.cloth_for(lot.first_piece())
    }
  }
}

// Each replacement is still on a ticket, with its roll, and isn't among those to cut.
pub spec fn keep_recuts(before: [Lot], after: [Lot], to_cut: [Lot]) -> Bool {
  every was in before {
    if was.kind.is_replacement {
      times_listed(to_cut, was.first_piece()) == 0 and any now in after {
        now.has(was.first_piece()) and now.kind.is_replacement and now.roll == was.roll
      }
    }
  }
}

// A ticket that has no note of its own has the remark, or the blank, that its pieces had before.
pub spec fn pass_on_remarks(before: [Lot], after: [Lot]) -> Bool {
  every now in after {
    if now.kind is :to_sew {
      any was in before { was.includes(now) and now.remark == was.remark }
    }
  }
}

// A garment changes bundle only if its hold has changed, and only to a number that wasn't in use.
// The bundle that it left is still there, so it wasn't just renumbered.
pub spec fn keep_bundles(before: [Lot], after: [Lot]) -> Bool {
  every was in before {
    every now in after {
      every garment: Garment {
        if was.covers(garment) and now.covers(garment) and now.bundle != was.bundle {
          now.kind.is_held != was.kind.is_held
            and (every lot in before { lot.bundle < now.bundle })
            and (any lot in after { lot.bundle == was.bundle })
        }
      }
    }
  }
}

spec fn are_tied_together(lots: [Lot], x: Garment, y: Garment) -> Bool {
  any a in lots {
    any b in lots { a.covers(x) and b.covers(y) and a.bundle == b.bundle }
  }
}

// Two garments share a bundle only if they did before, so no bundle grows.
pub spec fn only_split_bundles(before: [Lot], after: [Lot]) -> Bool {
  every x: Garment {
    every y: Garment {
      if x != y and are_tied_together(after, x, y) { are_tied_together(before, x, y) }
    }
  }
}

spec fn is_tied_in(lots: [Lot], garment: Garment, bundle: Size) -> Bool {
  any lot in lots { lot.covers(garment) and lot.bundle == bundle }
}

// The places that the notices go by are those on the tickets, before and after.
pub spec fn places_are_ticketed(before: [Lot], amended: Amendment) -> Bool {
  (every lot in before {
    every garment: Garment {
      if lot.covers(garment) { amended.was.get(garment)?.bundle == lot.bundle }
    }
  })
    and every garment, place in amended.outcome.places {
      is_tied_in(amended.lots, garment, place.bundle)
    }
}

// A garment is still in its bundle, and a ticket with a remark is still in the set, or else the
// cutter is told.
pub proof fn nothing_leaves_unnoticed(job: Job, before: [Lot], lot: Lot, garment: Garment) {
  require could_be_in_use(job, before) and is_sound_set(job, before)
  require before.has(lot) and lot.covers(garment)
  claim if amend(job, before) returns amended {
    is_tied_in(amended.lots, garment, lot.bundle)
      or call_out(for_amend(job, amended), garment, lot.bundle)
  }

  claim if amend(job, before) returns amended and lot.remark is some(remark) {
    amended.lots.has(lot) or give_remark(for_amend(job, amended), lot.bundle, remark)
  }
}
