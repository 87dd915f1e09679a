// What the sewing floor relies on when tickets are amended. `amend` claims each of these.
import ./amendment { Amendment, amend, could_be_in_use }
import ./clashes { mix_shades, share_a_piece }
import ./job { Garment, Job, Piece }
import ./lot { Lot, times_listed }
import ./notices { call_out, for_amend, give_remark }
import ./recuts { Recuts }
import ./ticket { says_held_replacement, says_replaces }

// Every usable piece is on exactly one ticket, and no piece is on two.
pub spec fn list_pieces_once(job: Job, lots: [Lot]) -> Bool {
  every piece: Piece {
    times_listed(lots, piece) <= 1 and if job.is_usable(piece) { times_listed(lots, piece) == 1 }
  }
}

pub spec fn are_from_one_roll(job: Job, a: Garment, b: Garment) -> Bool {
  job.has_garment(a) and job.has_garment(b) and job.layers[a.layer].roll == job.layers[b.layer].roll
}

// A garment is all in one bundle, and a bundle has one stack, one roll's layers and one hold.
pub spec fn are_bundled(job: Job, lots: [Lot]) -> Bool {
  every a in lots {
    every b in lots {
      every x: Garment {
        every y: Garment {
          if a.covers(x) and b.covers(y) {
            if a.bundle == b.bundle {
              x.stack == y.stack
                and are_from_one_roll(job, x, y)
                and a.kind.is_held == b.kind.is_held
            } else {
              x != y
            }
          }
        }
      }
    }
  }
}

// A flawed piece is listed only by a replacement in its shade, and any other names its own roll.
pub spec fn name_their_rolls(job: Job, lots: [Lot]) -> Bool {
  every lot in lots {
    every piece: Piece {
      if lot.has(piece) {
        job.has_piece(piece)
          and job.matches_shade(lot.roll, piece.layer)
          and lot.kind.is_replacement == job.is_spoiled(piece)
          and (lot.kind.is_replacement or lot.roll == job.layers[piece.layer].roll)
      }
    }
  }
}

// A ticket is held just when some part of its garment is on no ticket.
pub spec fn hold_incomplete_garments(job: Job, lots: [Lot]) -> Bool {
  every lot in lots {
    every garment: Garment {
      if lot.covers(garment) {
        lot.kind.is_held == any piece: Piece {
          piece.garment() == garment and job.has_piece(piece) and times_listed(lots, piece) == 0
        }
      }
    }
  }
}

// Each replacement, old or new, is counted against its roll, and no roll has too little.
pub spec fn are_within_spare(job: Job, lots: [Lot], counted: Recuts) -> Bool {
  counted.is_within_spare(job) and every lot in lots {
    if lot.kind.is_replacement {
      counted.by_piece.get(lot.first_piece()) is some(recut)
        and recut.roll == lot.roll
        and recut.length == job.cloth_for(lot.first_piece())
    }
  }
}

// Each replacement is still on a ticket, with its roll, and isn't among those to cut.
pub spec fn keep_recuts(before: [Lot], after: [Lot], to_cut: [Lot]) -> Bool {
  every was in before {
    if was.kind.is_replacement {
      times_listed(to_cut, was.first_piece()) == 0 and any now in after {
        now.has(was.first_piece()) and now.kind.is_replacement and now.roll == was.roll
      }
    }
  }
}

// A ticket that has no note of its own has the remark, or the blank, that its pieces had before.
pub spec fn pass_on_remarks(before: [Lot], after: [Lot]) -> Bool {
  every now in after {
    if now.kind is :to_sew {
      any was in before { was.includes(now) and now.remark == was.remark }
    }
  }
}

// A garment changes bundle only if its hold has changed, and only to a number that wasn't in use.
// The bundle that it left is still there, so it wasn't just renumbered.
pub spec fn keep_bundles(before: [Lot], after: [Lot]) -> Bool {
  every was in before {
    every now in after {
      every garment: Garment {
        if was.covers(garment) and now.covers(garment) and now.bundle != was.bundle {
          now.kind.is_held != was.kind.is_held
            and (every lot in before { lot.bundle < now.bundle })
            and (any lot in after { lot.bundle == was.bundle })
        }
      }
    }
  }
}

spec fn are_tied_together(lots: [Lot], x: Garment, y: Garment) -> Bool {
  any a in lots {
    any b in lots { a.covers(x) and b.covers(y) and a.bundle == b.bundle }
  }
}

// Two garments share a bundle only if they did before, so no bundle grows.
pub spec fn only_split_bundles(before: [Lot], after: [Lot]) -> Bool {
  every x: Garment {
    every y: Garment {
      if x != y and are_tied_together(after, x, y) { are_tied_together(before, x, y) }
    }
  }
}

spec fn is_tied_in(lots: [Lot], garment: Garment, bundle: Size) -> Bool {
  any lot in lots { lot.covers(garment) and lot.bundle == bundle }
}

// The places that the notices go by are those on the tickets, before and after.
pub spec fn places_are_ticketed(before: [Lot], amended: Amendment) -> Bool {
  (every lot in before {
    every garment: Garment {
      if lot.covers(garment) { amended.was.get(garment)?.bundle == lot.bundle }
    }
  })
    and every garment, place in amended.outcome.places {
      is_tied_in(amended.lots, garment, place.bundle)
    }
}

// A garment is still in its bundle, and a ticket with a remark is still in the set, or else the
// cutter is told.
pub proof fn nothing_leaves_unnoticed(job: Job, before: [Lot], lot: Lot, garment: Garment) {
  require could_be_in_use(job, before)
    and list_pieces_once(job, before)
    and are_bundled(job, before)
  require before.has(lot) and lot.covers(garment)
  claim if amend(job, before) returns amended {
    is_tied_in(amended.lots, garment, lot.bundle)
      or call_out(for_amend(job, amended), garment, lot.bundle)
  }

  claim if amend(job, before) returns amended and lot.remark is some(remark) {
    amended.lots.has(lot) or give_remark(for_amend(job, amended), lot.bundle, remark)
  }
}

// The rules above are about lots. This is what a lot's ticket says.
pub proof fn tickets_say_what_lots_are(job: Job, lot: Lot) {
  require lot.is_printable(job)

  spec ticket = lot.ticket(job)
  spec own = job.rolls[job.layers[lot.from].roll].id
  claim ticket.bundle == lot.bundle + 1
    and ticket.stack == lot.stack + 1
    and ticket.part == lot.part + 1
  claim ticket.first_layer == lot.from + 1 and ticket.last_layer == lot.to
  claim ticket.roll == job.rolls[lot.roll].id and ticket.shade == job.rolls[lot.roll].shade
  claim match lot.kind {
    :to_sew => if lot.remark is some(remark) { ticket.note == remark } else { ticket.note == "" }
    :held => ticket.note == "HOLD: GARMENT INCOMPLETE"
    :replacement => says_replaces(ticket.note, ticket.stack, ticket.first_layer, ticket.part, own)
    :held_replacement =>
      says_held_replacement(ticket.note, ticket.stack, ticket.first_layer, ticket.part, own)
  }

  claim lot.kind.is_held == (lot.kind is :held | :held_replacement)
  claim lot.kind.is_replacement == (lot.kind is :replacement | :held_replacement)
}

// `trace` finds no clash between any two tickets of a set that keeps these promises.
pub proof fn tickets_never_clash(job: Job, lots: [Lot], first: Size, second: Size) {
  require first < second < lots.size and every lot in lots { lot.is_printable(job) }
  require list_pieces_once(job, lots) and are_bundled(job, lots) and name_their_rolls(job, lots)

  spec a = lots[second].ticket(job)
  spec b = lots[first].ticket(job)
  claim not share_a_piece(a, b) and not mix_shades(a, b)

  spec piece = Piece {
    ..lots[first].first_piece(),
    layer: max(lots[first].from, lots[second].from),
  }

  prove times_listed(lots, piece) <= 1
  prove not (lots[first].has(piece) and lots[second].has(piece))
  prove every lot in lots {
    lot.has(lot.first_piece())
      and lot.covers(lot.first_piece().garment())
      and job.matches_shade(lot.roll, lot.from)
  }

  prove if a.bundle == b.bundle { a.shade == b.shade }
  prove if lots[first].covers(piece.garment()) and lots[second].covers(piece.garment()) {
    a.bundle == b.bundle
  }
}
