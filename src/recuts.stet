// Decides which roll each flawed piece is recut from. `print` and `amend` give out cloth in the
// same way, and the last two functions here have all that differs.
import ./job { Garment, Job, Millimeters, Piece }

// A replacement takes its whole length from the roll, since replacements aren't laid side by side.
pub data Recut { roll: Size, length: Millimeters }

// `incomplete` has the garments whose flawed pieces couldn't all be recut.
pub data Recuts { by_piece: Map<Piece, Recut>, incomplete: Set<Garment> }

spec fn Recut.is_for(self, job: Job, piece: Piece) -> Bool {
  job.has_piece(piece) and job.matches_shade(@roll, piece.layer) and @length == job.cloth_for(piece)
}

// Each is for a flawed piece, and is as long as that piece and in its shade.
pub spec fn are_replacements(job: Job, by_piece: Map<Piece, Recut>) -> Bool {
  every piece, recut in by_piece { job.is_spoiled(piece) and recut.is_for(job, piece) }
}

// What's already cut is unchanged. Before this stack and layer, each other flawed piece is either
// recut or belongs to an incomplete garment. Nothing else is recut, or counted as incomplete.
pub spec fn Recuts.adds_below(
  self,
  job: Job,
  cut: Map<Piece, Recut>,
  stack: Int,
  layer: Int,
) -> Bool {
  are_replacements(job, @by_piece)
    and (every piece, recut in cut { @by_piece.get(piece) == recut })
    and (every piece: Piece {
      cut.has(piece)
        or @by_piece.has(piece)
          == (piece.garment().is_before(stack, layer)
            and job.is_spoiled(piece)
            and not @incomplete.has(piece.garment()))
    })
    and (every garment in @incomplete {
      garment.is_before(stack, layer) and any piece: Piece {
        piece.garment() == garment and job.is_spoiled(piece) and not cut.has(piece)
      }
    })
}

pub spec fn Recuts.adds_to(self, job: Job, cut: Map<Piece, Recut>) -> Bool {
  @adds_below(job, cut, job.stacks.size, 0)
}

// The cloth was given out with nothing already cut, as it is for `print`.
pub spec fn Recuts.is_from_scratch(self, job: Job) -> Bool { @adds_to(job, Map()) }

// Says whether there's cloth in this piece's place: the piece itself, or its replacement.
pub spec fn is_supplied(job: Job, chosen: Recuts, piece: Piece) -> Bool {
  job.is_usable(piece) or chosen.by_piece.has(piece)
}

pub spec fn cloth_used(recuts: [Recut], roll: Int) -> Int {
  recuts.sum(recut => if recut.roll == roll { recut.length } else { 0 })
}

// No roll is asked for more than it has.
pub spec fn Recuts.is_within_spare(self, job: Job) -> Bool {
  every index, roll in job.rolls { cloth_used(@by_piece.values(), index) <= roll.spare }
}

// What these replacements take from each roll, and what's left on it, add up to its spare length.
spec fn leave(job: Job, by_piece: Map<Piece, Recut>, left: [Millimeters]) -> Bool {
  left.size == job.rolls.size and every index, roll in job.rolls {
    cloth_used(by_piece.values(), index) + left[index] == roll.spare
  }
}

// Says whether the roll, with this much left on it, could complete the garment by itself.
spec fn could_complete(job: Job, garment: Garment, roll: Int, left: Int) -> Bool {
  job.has_garment(garment)
    and job.matches_shade(roll, garment.layer)
    and left >= job.cloth_needed(garment, job.stacks[garment.stack].parts.size)
}

spec fn Recuts.misses_no_roll(self, job: Job, left: [Millimeters]) -> Bool {
  every garment in @incomplete {
    every roll in 0..left.size { not could_complete(job, garment, roll, left[roll]) }
  }
}

// A garment is given up only if no roll in its shade has enough left over for its flawed pieces.
spec fn Recuts.holds_only_for_want_of_cloth(self, job: Job) -> Bool {
  every garment in @incomplete {
    every index, roll in job.rolls {
      not could_complete(job, garment, index, roll.spare - cloth_used(@by_piece.values(), index))
    }
  }
}

// Returns the garment's flawed pieces that have no replacement.
pub fn lacking(job: Job, by_piece: Map<Piece, Recut>, garment: Garment) -> List<Piece> {
  proved require job.has_garment(garment)
  claim every piece: Piece {
    result.has(piece)
      == (piece.garment() == garment and job.is_spoiled(piece) and not by_piece.has(piece))
  }

  claim every i in 0..result.size {
    every j in 0..i { result[j].part < result[i].part }
  }

  claim result.sum(piece => job.cloth_for(piece))
    <= job.cloth_needed(garment, job.stacks[garment.stack].parts.size)

  job.flawed_pieces(garment).filter(piece => not by_piece.has(piece))
}

fn cloth_after(job: Job, cut: Map<Piece, Recut>) -> List<Millimeters> {
  proved require are_replacements(job, cut)
  claim leave(job, cut, result)

  var left: List<Millimeters> = job.rolls.map(roll => roll.spare)
  recuts = cut.values()
  for recut in recuts {
    invariant left.size == job.rolls.size

    if left[recut.roll] < recut.length { panic("the audit refuses overspent cloth") }
    left[recut.roll] -= recut.length
  }

  left
}

// Returns the piece's own roll if it has enough cloth left, or else the first in its shade that
// has.
fn find_roll(job: Job, piece: Piece, left: [Millimeters]) -> Size? {
  proved require left.size == job.rolls.size and job.has_piece(piece)
  claim match result {
    some(roll) => job.matches_shade(roll, piece.layer) and left[roll] >= job.cloth_for(piece)
    none => every roll in 0..left.size {
      not job.matches_shade(roll, piece.layer) or left[roll] < job.cloth_for(piece)
    }
  }

  own = job.layers[piece.layer].roll
  length = job.length_of(piece)
  if left[own] >= length { return own }
  for index, roll in job.rolls {
    if roll.shade == job.rolls[own].shade and left[index] >= length { return index }
  }

  none
}

// Finds cloth for all of these pieces, or for none, so that none is wasted on a garment that would
// be held anyway.
fn recut_all(job: Job, pieces: [Piece], edit left: List<Millimeters>) -> List<Recut>? {
  proved require left.size == job.rolls.size and every piece in pieces { job.has_piece(piece) }
  claim left.size == job.rolls.size
  claim every roll in 0..left.size { left[roll] <= (old left)[roll] }
  claim if result is none {
    left == old left and every roll in 0..left.size {
      if pieces.all(piece => job.matches_shade(roll, piece.layer)) {
        left[roll] < pieces.sum(piece => job.cloth_for(piece))
      }
    }
  }

  claim if result is some(recuts) {
    recuts.size == pieces.size
      and (every at, piece in pieces { recuts[at].is_for(job, piece) })
      and (every roll in 0..left.size { left[roll] + cloth_used(recuts, roll) == (old left)[roll] })
  }

  var recuts = List<Recut>(), trial = copy left
  for done, piece in pieces {
    invariant every roll in 0..left.size {
      0 <= left[roll] - trial[roll] <= pieces[..done].sum(each => job.cloth_for(each))
    }

    recut = Recut { roll: try find_roll(job, piece, trial), length: job.length_of(piece) }
    trial[recut.roll] -= recut.length
    recuts.push(recut)
  }

  left = trial
  recuts
}

fn record(edit by_piece: Map<Piece, Recut>, pieces: [Piece], recuts: [Recut]) {
  proved require recuts.size == pieces.size and every piece in pieces { not by_piece.has(piece) }
  proved require every i in 0..pieces.size {
    every j in 0..i { pieces[j] != pieces[i] }
  }

  claim every at, piece in pieces { by_piece.get(piece) == recuts[at] }
  claim every piece: Piece {
    pieces.has(piece) or by_piece.get(piece) == (old by_piece).get(piece)
  }

  claim every roll: Int {
    cloth_used(by_piece.values(), roll)
      == cloth_used((old by_piece).values(), roll) + cloth_used(recuts, roll)
  }

  for done, piece in pieces {
    invariant every at in 0..done { by_piece.get(pieces[at]) == recuts[at] }
    invariant every other: Piece {
      pieces[..done].has(other) or by_piece.get(other) == (old by_piece).get(other)
    }

    invariant every roll: Int {
      cloth_used(by_piece.values(), roll)
        == cloth_used((old by_piece).values(), roll) + cloth_used(recuts[..done], roll)
    }

    by_piece[piece] = recuts[done]
  }
}

// Takes cloth for all of these pieces from the rolls that were chosen here, or for none of them.
pub fn Recuts.follow(self, pieces: [Piece], edit left: List<Millimeters>) -> List<Recut>? {
  proved require every _, recut in @by_piece { recut.roll < left.size }
  claim left.size == (old left).size
  claim every roll in 0..left.size { left[roll] <= (old left)[roll] }
  claim if result is none { left == old left }
  claim if result is some(recuts) {
    recuts.size == pieces.size
      and (every at, piece in pieces { @by_piece.get(piece) == recuts[at] })
      and (every roll in 0..left.size { left[roll] + cloth_used(recuts, roll) == (old left)[roll] })
  }

  var recuts = List<Recut>(), trial = copy left
  for piece in pieces {
    recut = try @by_piece.get(piece)
    if trial[recut.roll] < recut.length { return none }
    trial[recut.roll] -= recut.length
    recuts.push(recut)
  }

  left = trial
  recuts
}

// Gives the next garment all that it lacks, or else marks it as incomplete.
fn Recuts.repair(
  edit self,
  job: Job,
  cut: Map<Piece, Recut>,
  fallback: Recuts?,
  garment: Garment,
  edit left: List<Millimeters>,
) {
  proved require job.has_garment(garment)
  proved require if fallback is some(other) { are_replacements(job, other.by_piece) }
  proved require @adds_below(job, cut, garment.stack, garment.layer)
  proved require leave(job, @by_piece, left) and @misses_no_roll(job, left)
  claim @adds_below(job, cut, garment.stack, garment.layer + 1)
  claim leave(job, @by_piece, left) and @misses_no_roll(job, left)

  pieces = lacking(job, cut, garment)
  if pieces.is_empty() { return }
  found = recut_all(job, pieces, edit left) else fallback?.follow(pieces, edit left)
  if found is some(recuts) {
    record(edit @by_piece, pieces, recuts)
  } else {
    @incomplete.add(garment)
  }
}

// Keeps the replacements that are already `cut`, and gives out the cloth that's `left` stack by
// stack, from the bottom layer up. If a garment finds no rolls, it tries its rolls in `fallback`.
fn give_out_cloth(
  job: Job,
  cut: Map<Piece, Recut>,
  take left: List<Millimeters>,
  fallback: Recuts?,
) -> Recuts {
  proved require are_replacements(job, cut) and leave(job, cut, left)
  proved require if fallback is some(other) { are_replacements(job, other.by_piece) }
  claim result.adds_to(job, cut) and result.is_within_spare(job)
  claim result.holds_only_for_want_of_cloth(job)

  var chosen = Recuts { by_piece: cut, incomplete: Set() }
  for stack in 0..job.stacks.size {
    invariant chosen.adds_below(job, cut, stack, 0)
      and leave(job, chosen.by_piece, left)
      and chosen.misses_no_roll(job, left)

    for layer in 0..job.layers.size {
      chosen.repair(job, cut, fallback, Garment { stack, layer }, edit left)
    }
  }

  chosen
}

// `print` starts with nothing cut, and has no choice to fall back on.
pub fn choose_for_print(job: Job) -> Recuts {
  claim result.is_from_scratch(job) and result.is_within_spare(job)
  claim result.holds_only_for_want_of_cloth(job)

  give_out_cloth(job, cut: Map(), left: job.rolls.map(roll => roll.spare), fallback: none)
}

// `amend` starts from what's cut. Choosing from what that leaves can miss a way that `print` would
// find, which the audit would then report, so it falls back on the rolls that `print` would use.
pub fn choose_for_amend(job: Job, cut: Map<Piece, Recut>) -> Recuts {
  proved require are_replacements(job, cut)
  claim result.adds_to(job, cut) and result.is_within_spare(job)

  give_out_cloth(job, cut, left: cloth_after(job, cut), fallback: choose_for_print(job))
}
