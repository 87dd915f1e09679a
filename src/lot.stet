// A lot is what `print` and `amend` work with in place of a ticket. It has indexes in the job where
// the ticket has names.
import ./job { Garment, Job, Piece }
import ./old_printer { format_ticket }
import ./ticket { Note, Ticket, held_replacement_note, hold_note, replacement_note }

pub table Kind     | is_held: Bool | is_replacement: Bool {
  to_sew           | false         | false
  held             | true          | false
  replacement      | false         | true
  held_replacement | true          | true
}

pub fn kind_of(is_held: Bool, is_replacement: Bool) -> Kind {
  claim result.is_held == is_held and result.is_replacement == is_replacement

  if is_replacement {
    if is_held { :held_replacement } else { :replacement }
  } else {
    if is_held { :held } else { :to_sew }
  }
}

// The pieces that go on one ticket: one part of a stack, from the layer `from` up to but not
// including `to`. `bundle` is one less than the number on the ticket, and `roll` is an index in the
// job's rolls.
pub data Lot {
  kind: Kind,
  bundle: Size,
  stack: Size,
  part: Size,
  from: Size,
  to: Size,
  roll: Size,
  remark: Frozen<Note>? = none,  // Few have one, and a job can have ten million lots.
}

pub spec fn Lot.has(self, piece: Piece) -> Bool {
  piece.stack == @stack and piece.part == @part and @from <= piece.layer < @to
}

pub spec fn Lot.covers(self, garment: Garment) -> Bool {
  garment.stack == @stack and @from <= garment.layer < @to
}

pub spec fn Lot.includes(self, other: Lot) -> Bool {
  other.stack == @stack and other.part == @part and @from <= other.from and other.to <= @to
}

// The lot is one of this job's, and its bundle's number has at most five digits.
pub spec fn Lot.is_printable(self, job: Job) -> Bool {
  job.has_piece(@first_piece())
    and @from < @to <= job.layers.size
    and @roll < job.rolls.size
    and @bundle < 99_999
}

// The lot could be on a ticket that was made before the job had all its flaws.
pub spec fn Lot.could_be_in_use(self, job: Job) -> Bool {
  @is_printable(job)
    and (@remark is none or @kind is :to_sew)
    and if @kind.is_replacement {
      @to == @from + 1 and job.is_spoiled(@first_piece()) and job.matches_shade(@roll, @from)
    }
}

pub fn Lot.first_piece(self) -> Piece {
  claim result.layer == @from and (@has(result) or @to <= @from)

  Piece { stack: @stack, layer: @from, part: @part }
}

pub fn Lot.ticket(self, job: Job) -> Ticket {
  proved require @is_printable(job)
  claim never panics

  stack = job.stacks[@stack]
  roll = job.rolls[@roll]
  own = job.rolls[job.layers[@from].roll]
  Ticket {
    cut: job.cut,
    style: job.style,
    bundle: @bundle + 1,
    size: stack.size,
    stack: @stack + 1,
    part: @part + 1,
    part_name: stack.parts[@part].name,
    roll: roll.id,
    shade: roll.shade,
    first_layer: @from + 1,
    last_layer: @to,
    note: match @kind {
      :to_sew => if @remark is some(remark) { remark } else { "" }
      :held => hold_note
      :replacement => replacement_note(@stack + 1, @from + 1, @part + 1, own.id)
      :held_replacement => held_replacement_note(@stack + 1, @from + 1, @part + 1, own.id)
    },
  }
}

pub spec fn Lot.text(self, job: Job) -> [u8] {
  if @is_printable(job) { format_ticket(@ticket(job).as_old()) } else { [] }
}

// The tickets for these lots, each once and in order, with nothing between them.
pub spec fn text_of(job: Job, lots: [Lot]) -> [u8] { lots.flat_map(lot => lot.text(job)) }

pub spec fn times_listed(lots: [Lot], piece: Piece) -> Int { lots.count(lot => lot.has(piece)) }

pub spec fn once_if(condition: Bool) -> Int {
  if condition { 1 } else { 0 }
}
