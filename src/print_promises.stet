// What the sewing floor relies on from `print`, stated about the fields of the tickets for any job.
import ./clashes { share_a_garment }
import ./job { Job, Piece }
import ./lot { Lot, times_listed }
import ./plan { make_plan }
import ./shared_promises { is_sound_set, never_clash, tickets_never_clash }
import ./ticket { Ticket, says_replaces }

spec fn lists(ticket: Ticket, piece: Piece) -> Bool {
  ticket.stack == piece.stack + 1
    and ticket.part == piece.part + 1
    and ticket.first_layer <= piece.layer + 1 <= ticket.last_layer
}

pub proof fn shades_never_mix(job: Job, first: Lot, second: Lot) {
  require make_plan(job).lots.has(first) and make_plan(job).lots.has(second)

  spec a = first.ticket(job)
  spec b = second.ticket(job)
  claim if share_a_garment(a, b) or a.bundle == b.bundle { a.shade == b.shade }

  // Both tickets are in one bundle.
  garments_stay_together(job, first, second)

  // The first has the shade of that bundle's lowest layer.
  ticket_has_its_bundles_shade(job, first)

  // So has the second.
  ticket_has_its_bundles_shade(job, second)
}

proof fn ticket_has_its_bundles_shade(job: Job, lot: Lot) {
  require make_plan(job).lots.has(lot)
  claim lot.ticket(job).shade
    == job.rolls[job.layers[make_plan(job).bundles[lot.bundle].from].roll].shade
}

pub proof fn garments_stay_together(job: Job, first: Lot, second: Lot) {
  require make_plan(job).lots.has(first) and make_plan(job).lots.has(second)

  spec a = first.ticket(job)
  spec b = second.ticket(job)
  claim if share_a_garment(a, b) { a.bundle == b.bundle }
}

// The tickets that share a bundle number are for one stack, and span no more layers than the limit.
pub proof fn bundles_are_never_too_large(job: Job, first: Lot, second: Lot) {
  require make_plan(job).lots.has(first) and make_plan(job).lots.has(second)

  spec a = first.ticket(job)
  spec b = second.ticket(job)

  claim if a.bundle == b.bundle {
    a.stack == b.stack and a.last_layer - b.first_layer < job.bundle_size
  }
}

// Each lot makes one ticket, so a usable piece is on exactly one ticket, and no piece is on two.
pub proof fn no_piece_is_lost_or_doubled(job: Job, piece: Piece) {
  claim every lot in make_plan(job).lots { lists(lot.ticket(job), piece) == lot.has(piece) }
  claim times_listed(make_plan(job).lots, piece) <= 1
  claim if job.is_usable(piece) { times_listed(make_plan(job).lots, piece) == 1 }
}

// So `trace` finds no clash among the tickets, and `amend` keeps all its promises for them.
pub proof fn printed_sets_are_sound(job: Job) {
  spec lots = make_plan(job).lots
  claim is_sound_set(job, lots) and never_clash(job, lots)

  tickets_never_clash(job, lots)
}

pub proof fn tickets_name_their_rolls(job: Job, lot: Lot, piece: Piece) {
  require make_plan(job).lots.has(lot) and lot.has(piece)
  claim job.has_piece(piece)
  claim {
    ticket = lot.ticket(job)
    own = job.rolls[job.layers[piece.layer].roll]
    ticket.shade == own.shade
      and if job.is_usable(piece) {
        ticket.roll == own.id
          and ticket.note == if lot.kind is :held { "HOLD: GARMENT INCOMPLETE" } else { "" }
      } else {
        // A flawed piece is only ever listed by its replacement.
        make_plan(job).recuts.by_piece.get(piece) is some(recut)
          and ticket.roll == job.rolls[recut.roll].id
          and ticket.shade == job.rolls[recut.roll].shade
          and says_replaces(ticket.note, piece.stack + 1, piece.layer + 1, piece.part + 1, own.id)
      }
  }
}

// A usable piece is marked HOLD just when some part of its garment is on no ticket.
pub proof fn only_whole_garments_are_sewn(job: Job, piece: Piece) {
  claim every lot in make_plan(job).lots {
    if lot.has(piece) {
      lacks_part = any other: Piece {
        other.stack == piece.stack
          and other.layer == piece.layer
          and job.has_piece(other)
          and times_listed(make_plan(job).lots, other) == 0
      }

      (lot.kind is :held) == lacks_part
    }
  }

  // A lot is held just when its garments are incomplete, and only those have unlisted pieces.
  plan = make_plan(job)
  prove every lot in plan.lots {
    if lot.has(piece) {
      (lot.kind is :held) == plan.recuts.incomplete.has(piece.garment())
    }
  }

  // The missing pieces are the flawed ones of the incomplete garments.
  prove every other: Piece {
    (job.has_piece(other) and times_listed(plan.lots, other) == 0)
      == (job.is_spoiled(other) and plan.recuts.incomplete.has(other.garment()))
  }
}

// A ticket says what its pieces are.
pub proof fn tickets_name_their_pieces(job: Job, lot: Lot, piece: Piece) {
  require make_plan(job).lots.has(lot) and lot.has(piece)
  claim {
    ticket = lot.ticket(job)
    ticket.cut == job.cut
      and ticket.style == job.style
      and ticket.size == job.stacks[piece.stack].size
      and ticket.part_name == job.stacks[piece.stack].parts[piece.part].name
  }
}
