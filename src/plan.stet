// Works out the tickets for a job.
import ./bundles { Bundle }
import ./job { Garment, Job, Piece }
import ./old_printer { format_ticket }
import ./recuts { Recuts }
import ./ticket { Note, Ticket, held_replacement_note, hold_note, replacement_note }

pub table Kind     | is_held: Bool | is_replacement: Bool {
  to_sew           | false         | false
  held             | true          | false
  replacement      | false         | true
  held_replacement | true          | true
}

pub fn kind_of(is_held: Bool, is_replacement: Bool) -> Kind {
  claim result.is_held == is_held and result.is_replacement == is_replacement

  if is_replacement {
    if is_held { :held_replacement } else { :replacement }
  } else {
    if is_held { :held } else { :to_sew }
  }
}

// The pieces that go on one ticket: one part of a stack, from the layer `from` up to but not
// including `to`. `bundle` is one less than the number on the ticket, and `roll` is an index in the
// job's rolls.
pub data Lot {
  kind: Kind,
  bundle: Size,
  stack: Size,
  part: Size,
  from: Size,
  to: Size,
  roll: Size,
  remark: Frozen<Note>? = none,  // Few have one, and a job can have ten million lots.
}

pub data Plan { recuts: Recuts, bundles: List<Bundle>, lots: List<Lot> }

pub spec fn Lot.has(self, piece: Piece) -> Bool {
  piece.stack == @stack and piece.part == @part and @from <= piece.layer < @to
}

pub spec fn Lot.covers(self, garment: Garment) -> Bool {
  garment.stack == @stack and @from <= garment.layer < @to
}

pub spec fn Lot.includes(self, other: Lot) -> Bool {
  other.stack == @stack and other.part == @part and @from <= other.from and other.to <= @to
}

// A replacement is a single piece, from the roll that was chosen for it. Any other lot has only
// usable pieces, all from the roll that it names, and is held just when its bundle is.
pub spec fn Lot.is_sound(self, job: Job, chosen: Recuts, bundle: Bundle) -> Bool {
  @stack == bundle.stack
    and bundle.from <= @from < @to <= bundle.to
    and job.has_piece(@first_piece())
    and (@kind is :held) == bundle.is_held
    and @kind is not :held_replacement
    and @remark is none
    and if @kind is :replacement {
      @to == @from + 1
        and job.is_spoiled(@first_piece())
        and chosen.by_piece.get(@first_piece()) is some(recut)
        and recut.roll == @roll
    } else {
      every layer in @from..@to {
        job.is_usable(Piece { stack: @stack, layer, part: @part })
          and job.layers[layer].roll == @roll
      }
    }
}

// The lot is one of this job's, and its bundle's number has at most five digits.
pub spec fn Lot.is_printable(self, job: Job) -> Bool {
  job.has_piece(@first_piece())
    and @from < @to <= job.layers.size
    and @roll < job.rolls.size
    and @bundle < 99_999
}

// The lot could be on a ticket that was made before the job had all its flaws.
pub spec fn Lot.could_be_in_use(self, job: Job) -> Bool {
  @is_printable(job)
    and (@remark is none or @kind is :to_sew)
    and if @kind.is_replacement {
      @to == @from + 1 and job.is_spoiled(@first_piece()) and job.matches_shade(@roll, @from)
    }
}

// Says whether there's cloth in this piece's place: the piece itself, or its replacement.
pub spec fn is_supplied(job: Job, chosen: Recuts, piece: Piece) -> Bool {
  job.is_usable(piece) or chosen.by_piece.has(piece)
}

pub spec fn Lot.text(self, job: Job) -> [u8] {
  if @is_printable(job) { format_ticket(@ticket(job).as_old()) } else { [] }
}

// The tickets for these lots, each once and in order, with nothing between them.
pub spec fn text_of(job: Job, lots: [Lot]) -> [u8] { lots.flat_map(lot => lot.text(job)) }

pub spec fn times_listed(lots: [Lot], piece: Piece) -> Int { lots.count(lot => lot.has(piece)) }

// The lot for a part that has no flaw anywhere in the bundle.
pub spec fn whole_lot(job: Job, bundle: Bundle, index: Int, part: Int) -> Lot {
  Lot {
    kind: :to_sew,
    bundle: Size.of(index) else 0,
    stack: bundle.stack,
    part: Size.of(part) else 0,
    from: bundle.from,
    to: bundle.to,
    roll: job.layers.get(bundle.from)?.roll else 0,
  }
}

pub spec fn whole_lots_of_bundle(job: Job, bundle: Bundle, index: Int) -> [Lot] {
  stack = job.stacks.get(bundle.stack) else return []
  range_list(0, stack.parts.size).map(part => whole_lot(job, bundle, index, part))
}

// A lot for each part of each bundle, which is all that a flawless job has.
pub spec fn whole_lots(job: Job, bundles: [Bundle]) -> [Lot] {
  last = bundles.last() else return []
  whole_lots(job, bundles[..bundles.size - 1]) + whole_lots_of_bundle(job, last, bundles.size - 1)
}

pub spec fn once_if(condition: Bool) -> Int {
  if condition { 1 } else { 0 }
}

// A ticket lists its layers as one range, so a flawed piece splits it in two. Its replacement
// comes between them, which is where it goes in the bundle.
fn lots_of_part(job: Job, chosen: Recuts, bundle: Bundle, index: Size, part: Size) -> List<Lot> {
  proved require chosen.is_sound(job) and bundle.is_sound(job, chosen.incomplete)
  proved require part < job.stacks[bundle.stack].parts.size
  claim every lot in result { lot.bundle == index and lot.is_sound(job, chosen, bundle) }
  claim every piece: Piece {
    times_listed(result, piece) == once_if(
      bundle.has(piece.garment()) and piece.part == part and is_supplied(job, chosen, piece)
    )
  }

  claim if job.is_flawless() { result == [whole_lot(job, bundle, index, part)] }

  whole = Lot {
    kind: if bundle.is_held { :held } else { :to_sew },
    bundle: index,
    stack: bundle.stack,
    part,
    from: bundle.from,
    to: bundle.to,
    roll: job.layers[bundle.from].roll,
  }

  var lots = List<Lot>(), from = bundle.from
  for layer in bundle.from..bundle.to {
    invariant bundle.from <= from <= layer
    invariant every below in from..layer {
      job.is_usable(Piece { stack: bundle.stack, layer: below, part })
    }

    invariant every other: Piece {
      is_done = bundle.has(other.garment()) and other.part == part and other.layer < from
      times_listed(lots, other) == once_if(is_done and is_supplied(job, chosen, other))
    }

    piece = Piece { stack: bundle.stack, layer, part }
    if not job.is_flawed(piece) { continue }
    if from < layer { lots.push(Lot { ..whole, from, to: layer }) }
    from = layer + 1
    if chosen.by_piece.get(piece) is some(recut) {
      lots.push(Lot { ..whole, kind: :replacement, from: layer, to: layer + 1, roll: recut.roll })
    }
  }

  if from < bundle.to { lots.push(Lot { ..whole, from }) }
  lots
}

fn lots_of_bundle(job: Job, chosen: Recuts, bundle: Bundle, index: Size) -> List<Lot> {
  proved require chosen.is_sound(job) and bundle.is_sound(job, chosen.incomplete)
  claim every lot in result { lot.bundle == index and lot.is_sound(job, chosen, bundle) }
  claim every piece: Piece {
    times_listed(result, piece)
      == once_if(bundle.has(piece.garment()) and is_supplied(job, chosen, piece))
  }

  claim if job.is_flawless() { result == whole_lots_of_bundle(job, bundle, index) }

  var lots = List<Lot>()
  for part in 0..job.stacks[bundle.stack].parts.size {
    invariant every piece: Piece {
      is_done = bundle.has(piece.garment()) and piece.part < part
      times_listed(lots, piece) == once_if(is_done and is_supplied(job, chosen, piece))
    }

    lots.append(lots_of_part(job, chosen, bundle, index, part))
  }

  lots
}

pub fn make_plan(job: Job) -> Plan {
  claim never panics
  claim terminates
  claim every lot in result.lots { lot.is_printable(job) }
  claim identical(result.recuts, recuts.choose(job)) and result.recuts.is_sound(job)
  claim result.bundles == bundles.divide(job, result.recuts.incomplete)
  claim bundles.are_in_order(result.bundles)
  claim every bundle in result.bundles { bundle.is_sound(job, result.recuts.incomplete) }
  claim every lot in result.lots {
    lot.bundle < result.bundles.size
      and lot.is_sound(job, result.recuts, result.bundles[lot.bundle])
  }

  // Every usable piece and every replacement is in exactly one lot, and nothing else is in any.
  claim every piece: Piece {
    times_listed(result.lots, piece) == once_if(is_supplied(job, result.recuts, piece))
  }

  claim if job.is_flawless() { result.lots == whole_lots(job, result.bundles) }

  chosen = recuts.choose(job)
  divided = bundles.divide(job, chosen.incomplete)
  var lots = List<Lot>()
  for index, bundle in divided {
    invariant if job.is_flawless() { lots == whole_lots(job, divided[..index]) }
    invariant every lot in lots {
      lot.bundle < index and lot.is_sound(job, chosen, divided[lot.bundle])
    }

    invariant every piece: Piece {
      times_bundled = divided[..index].count(each => each.has(piece.garment()))
      times_listed(lots, piece) == if is_supplied(job, chosen, piece) { times_bundled } else { 0 }
    }

    lots.append(lots_of_bundle(job, chosen, bundle, index))
  }

  Plan { recuts: chosen, bundles: divided, lots }
}

pub fn Lot.first_piece(self) -> Piece {
  claim result.layer == @from and (@has(result) or @to <= @from)

  Piece { stack: @stack, layer: @from, part: @part }
}

pub fn Lot.ticket(self, job: Job) -> Ticket {
  proved require @is_printable(job)
  claim never panics

  stack = job.stacks[@stack]
  roll = job.rolls[@roll]
  own = job.rolls[job.layers[@from].roll]
  Ticket {
    cut: job.cut,
    style: job.style,
    bundle: @bundle + 1,
    size: stack.size,
    stack: @stack + 1,
    part: @part + 1,
    part_name: stack.parts[@part].name,
    roll: roll.id,
    shade: roll.shade,
    first_layer: @from + 1,
    last_layer: @to,
    note: match @kind {
      :to_sew => if @remark is some(remark) { remark } else { "" }
      :held => hold_note
      :replacement => replacement_note(@stack + 1, @from + 1, @part + 1, own.id)
      :held_replacement => held_replacement_note(@stack + 1, @from + 1, @part + 1, own.id)
    },
  }
}

// Returns the lot that prints as this ticket, or none if this job couldn't have had it.
pub fn lot_on(ticket: Ticket, job: Job) -> Lot? {
  claim if result is some(lot) { lot.could_be_in_use(job) and lot.ticket(job) == ticket }

  stack = try job.stacks.get(ticket.stack - 1)
  if ticket.part > stack.parts.size or ticket.last_layer > job.layers.size { return none }
  kind = kind_of(ticket.is_held(), ticket.is_replacement())
  lot = Lot {
    kind,
    bundle: ticket.bundle - 1,
    stack: ticket.stack - 1,
    part: ticket.part - 1,
    from: ticket.first_layer - 1,
    to: ticket.last_layer,
    roll: try job.rolls.find_where(roll => roll.id == ticket.roll),
    remark: if kind is :to_sew and not ticket.note.is_empty() {
      Frozen.of(ticket.note)
    } else {
      none
    },
  }

  if kind.is_replacement {
    own = job.rolls[job.layers[lot.from].roll]
    is_in_shade = job.rolls[lot.roll].shade == own.shade
    if ticket.quantity() > 1 or not is_in_shade or not job.is_flawed(lot.first_piece()) {
      return none
    }
  }

  if lot.ticket(job) == ticket { lot } else { none }
}
