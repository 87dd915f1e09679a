// Decides which roll each flawed piece is recut from.
import ./job { Garment, Job, Millimeters, Piece }

// A replacement takes its whole length from the roll, since replacements aren't laid side by side.
pub data Recut { roll: Size, length: Millimeters }

// `incomplete` has the garments whose flawed pieces couldn't all be recut.
pub data Recuts { by_piece: Map<Piece, Recut>, incomplete: Set<Garment> }

// Returns the piece's own roll if it has enough cloth left, or else the first in its shade that
// has.
fn find_roll(job: Job, piece: Piece, left: [Millimeters]) -> Size? {
  own = job.layers[piece.layer].roll
  length = job.length_of(piece)
  if left[own] >= length { return own }
  for index, roll in job.rolls {
    if roll.shade == job.rolls[own].shade and left[index] >= length { return index }
  }

  none
}

// Finds cloth for all of these pieces, or for none, so that none is wasted on a garment that would
// be held anyway.
fn recut_all(job: Job, pieces: [Piece], edit left: List<Millimeters>) -> List<Recut>? {
  var recuts = List<Recut>(), trial = copy left
  for piece in pieces {
    recut = Recut { roll: try find_roll(job, piece, trial), length: job.length_of(piece) }
    trial[recut.roll] -= recut.length
    recuts.push(recut)
  }

  left = trial
  recuts
}

// Gives out the spare cloth stack by stack, from the bottom layer up.
pub fn choose(job: Job) -> Recuts {
  var by_piece = Map<Piece, Recut>(), incomplete = Set<Garment>()
  var left: List<Millimeters> = job.rolls.map(roll => roll.spare)
  for stack in 0..job.stacks.size {
    for layer in 0..job.layers.size {
      garment = Garment { stack, layer }
      pieces = job.flawed_pieces(garment)
      if pieces.is_empty() { continue }
      if recut_all(job, pieces, edit left) is some(recuts) {
        for at, piece in pieces { by_piece[piece] = recuts[at] }
      } else {
        incomplete.add(garment)
      }
    }
  }

  Recuts { by_piece, incomplete }
}
