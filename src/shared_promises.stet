// What's promised of a set of tickets, whether it came from `print` or from `amend`.
import ./clashes { mix_shades, share_a_piece }
import ./job { Garment, Job, Piece }
import ./lot { Lot, times_listed }
import ./ticket { says_held_replacement, says_replaces }

// Every usable piece is on exactly one ticket, and no piece is on two.
pub spec fn list_pieces_once(job: Job, lots: [Lot]) -> Bool {
  every piece: Piece {
    times_listed(lots, piece) <= 1 and if job.is_usable(piece) { times_listed(lots, piece) == 1 }
  }
}

pub spec fn are_from_one_roll(job: Job, a: Garment, b: Garment) -> Bool {
  job.has_garment(a) and job.has_garment(b) and job.layers[a.layer].roll == job.layers[b.layer].roll
}

// A garment is all in one bundle, and a bundle has one stack, one roll's layers and one hold.
pub spec fn are_bundled(job: Job, lots: [Lot]) -> Bool {
  every a in lots {
    every b in lots {
      every x: Garment {
        every y: Garment {
          if a.covers(x) and b.covers(y) {
            if a.bundle == b.bundle {
              x.stack == y.stack
                and are_from_one_roll(job, x, y)
                and a.kind.is_held == b.kind.is_held
            } else {
              x != y
            }
          }
        }
      }
    }
  }
}

// README.md calls such a set sound. `print` makes one, and `amend` makes one from another.
pub spec fn is_sound_set(job: Job, lots: [Lot]) -> Bool {
  list_pieces_once(job, lots) and are_bundled(job, lots)
}

// A flawed piece is listed only by a replacement in its shade, and any other names its own roll.
pub spec fn name_their_rolls(job: Job, lots: [Lot]) -> Bool {
  every lot in lots {
    every piece: Piece {
      if lot.has(piece) {
        job.has_piece(piece)
          and job.matches_shade(lot.roll, piece.layer)
          and lot.kind.is_replacement == job.is_spoiled(piece)
          and (lot.kind.is_replacement or lot.roll == job.layers[piece.layer].roll)
      }
    }
  }
}

// A lot that can't be printed counts as clashing, so that no claim holds for want of a ticket.
spec fn clash(job: Job, earlier: Lot, later: Lot) -> Bool {
  if not earlier.is_printable(job) or not later.is_printable(job) { return true }
  (a, b) = (later.ticket(job), earlier.ticket(job))
  share_a_piece(a, b) or mix_shades(a, b)
}

// `trace` would find no clash between any two of these lots' tickets.
pub spec fn never_clash(job: Job, lots: [Lot]) -> Bool {
  every second in 0..lots.size {
    every first in 0..second { not clash(job, lots[first], lots[second]) }
  }
}

// Most promises are about lots. This is what a lot's ticket says.
pub proof fn tickets_say_what_lots_are(job: Job, lot: Lot) {
  require lot.is_printable(job)

  spec ticket = lot.ticket(job)
  spec own = job.rolls[job.layers[lot.from].roll].id
  claim ticket.bundle == lot.bundle + 1
    and ticket.stack == lot.stack + 1
    and ticket.part == lot.part + 1
  claim ticket.first_layer == lot.from + 1 and ticket.last_layer == lot.to
  claim ticket.roll == job.rolls[lot.roll].id and ticket.shade == job.rolls[lot.roll].shade
  claim match lot.kind {
    :to_sew => if lot.remark is some(remark) { ticket.note == remark } else { ticket.note == "" }
    :held => ticket.note == "HOLD: GARMENT INCOMPLETE"
    :replacement => says_replaces(ticket.note, ticket.stack, ticket.first_layer, ticket.part, own)
    :held_replacement =>
      says_held_replacement(ticket.note, ticket.stack, ticket.first_layer, ticket.part, own)
  }

  claim lot.kind.is_held == (lot.kind is :held | :held_replacement)
  claim lot.kind.is_replacement == (lot.kind is :replacement | :held_replacement)
}

pub proof fn tickets_never_clash(job: Job, lots: [Lot]) {
  require every lot in lots { lot.is_printable(job) }
  require is_sound_set(job, lots) and name_their_rolls(job, lots)
  claim never_clash(job, lots)

  prove every second in 0..lots.size {
    every first in 0..second { not clash(job, lots[first], lots[second]) }
  } by {
    spec a = lots[second].ticket(job)
    spec b = lots[first].ticket(job)

    // If they shared any piece, they would share this one, which would then be listed twice.
    spec piece = Piece {
      ..lots[first].first_piece(),
      layer: max(lots[first].from, lots[second].from),
    }

    // But no piece is.
    prove times_listed(lots, piece) <= 1

    // Each ticket has the shade of its lowest layer, and a bundle's layers are from one roll.
    prove every lot in lots {
      lot.has(lot.first_piece())
        and lot.covers(lot.first_piece().garment())
        and job.matches_shade(lot.roll, lot.from)
    }

    prove if a.bundle == b.bundle { a.shade == b.shade }
  }
}
