// What lies on the cutting table. Layers of cloth are spread one above another, and each garment
// that's drawn on the marker is cut through all of them, which makes a stack. Rolls, layers, stacks
// and parts are indexed from 0 here, and numbered from 1 wherever a person sees them.
import json { Json }
import ./ticket { Name, max_layers, max_parts, max_stacks, piece_id }

pub type BundleSize = Int where it >= 1
pub type Parts = List<Part> where 1 <= it.size <= max_parts, "must have 1 to 99 parts"
pub type Stacks = List<Stack> where 1 <= it.size <= max_stacks, "must have 1 to 99 stacks"

pub type Millimeters = Int where it >= 0

// A stretch of the table, measured from the marker's corner. It includes both of its ends.
pub type Span = (Millimeters, Millimeters) where it.0 <= it.1, "must not end before it starts"

// `spare` is the length that's left on the roll for recuts.
pub data Roll { id: Name, shade: Name, spare: Millimeters = 0 }

pub data Part { name: Name, along: Span, across: Span }
  where along.0 < along.1 and across.0 < across.1, "must have a length and a width"

pub data Flaw { along: Span, across: Span }
pub data Stack { size: Name, parts: Parts }
pub data Layer { roll: Size, flaws: List<Flaw> = [] }

pub Roll is Json
pub Stack is Json

pub data Job {
  cut: Name,
  style: Name,
  bundle_size: BundleSize,
  rolls: List<Roll>,
  layers: List<Layer>,
  stacks: Stacks,
} where 1 <= layers.size <= max_layers and every layer in layers { layer.roll < rolls.size }

pub data Garment { stack: Size, layer: Size }
pub data Piece { stack: Size, layer: Size, part: Size }

// Garments are handled stack by stack, and from the bottom up.
pub spec fn Garment.is_before(self, stack: Int, layer: Int) -> Bool {
  @stack < stack or (@stack == stack and @layer < layer)
}

pub spec fn Job.has_garment(self, garment: Garment) -> Bool {
  garment.stack < @stacks.size and garment.layer < @layers.size
}

pub spec fn Job.has_piece(self, piece: Piece) -> Bool {
  piece.stack < @stacks.size
    and piece.layer < @layers.size
    and piece.part < @stacks[piece.stack].parts.size
}

// The claims say what's spoiled, and how long a piece is, by the spec functions below. Those must
// not call the code that the planner and the audit use, or a slip in it would go unnoticed.
spec fn covers(along: Span, across: Span, spot: (Int, Int)) -> Bool {
  along.0 <= spot.0 <= along.1 and across.0 <= spot.1 <= across.1
}

// Some spot on the table is both in the flaw and in the part's box.
pub spec fn Flaw.lies_on(self, part: Part) -> Bool {
  opaque
  any spot: (Int, Int) {
    covers(@along, @across, spot) and covers(part.along, part.across, spot)
  }
}

pub spec fn Job.is_spoiled(self, piece: Piece) -> Bool {
  @has_piece(piece) and any flaw in @layers[piece.layer].flaws {
    flaw.lies_on(@stacks[piece.stack].parts[piece.part])
  }
}

pub spec fn Job.is_usable(self, piece: Piece) -> Bool {
  @has_piece(piece) and not @is_spoiled(piece)
}

pub spec fn Job.is_flawless(self) -> Bool {
  every layer in @layers { layer.flaws.is_empty() }
}

// The old printer could have printed this job.
pub spec fn Job.is_simple(self) -> Bool {
  @is_flawless() and every layer in @layers { layer.roll == @layers[0].roll }
}

// The length of a roll that it takes to cut this piece again.
pub spec fn Job.cloth_for(self, piece: Piece) -> Int {
  stack = @stacks.get(piece.stack) else return 0
  part = stack.parts.get(piece.part) else return 0
  part.along.1 - part.along.0
}

// Says whether this is a roll of the same shade as the one that the layer was spread from.
pub spec fn Job.matches_shade(self, roll: Int, layer: Int) -> Bool {
  0 <= roll < @rolls.size
    and 0 <= layer < @layers.size
    and @rolls[roll].shade == @rolls[@layers[layer].roll].shade
}

fn overlap(a: Span, b: Span) -> Bool {
  claim result == any point: Int { a.0 <= point <= a.1 and b.0 <= point <= b.1 }

  a.0 <= b.1 and b.0 <= a.1
}

pub fn Flaw.touches(self, part: Part) -> Bool {
  claim result == @lies_on(part)

  // If the boxes share any spot, they share this corner.
  spec corner = (max(@along.0, part.along.0), max(@across.0, part.across.0))
  prove @lies_on(part)
    == (covers(@along, @across, corner) and covers(part.along, part.across, corner))
  overlap(@along, part.along) and overlap(@across, part.across)
}

pub fn Job.is_flawed(self, piece: Piece) -> Bool {
  require piece.stack < @stacks.size and piece.layer < @layers.size
  require piece.part < @stacks[piece.stack].parts.size
  claim result == @is_spoiled(piece)

  part = @stacks[piece.stack].parts[piece.part]
  @layers[piece.layer].flaws.any(flaw => flaw.touches(part))
}

pub fn Job.length_of(self, piece: Piece) -> Millimeters {
  require piece.stack < @stacks.size and piece.part < @stacks[piece.stack].parts.size
  claim result == @cloth_for(piece)

  // No recut is free, and whatever fits in the part's box fits in the cloth that's set aside.
  claim result > 0
  claim every a: (Int, Int) {
    every b: (Int, Int) {
      part = @stacks[piece.stack].parts[piece.part]
      if covers(part.along, part.across, a) and covers(part.along, part.across, b) {
        a.0 - b.0 <= result
      }
    }
  }

  along = @stacks[piece.stack].parts[piece.part].along
  along.1 - along.0
}

pub fn Piece.id(self) -> Text {
  require @stack < max_stacks and @layer < max_layers and @part < max_parts

  piece_id(@stack + 1, @layer + 1, @part + 1)
}

pub fn Piece.garment(self) -> Garment {
  claim result.piece(@part) == self

  Garment { stack: @stack, layer: @layer }
}

pub fn Garment.piece(self, part: Size) -> Piece { Piece { stack: @stack, layer: @layer, part } }

// The length that it takes to recut the flawed ones among the garment's first `parts` parts.
pub spec fn Job.cloth_needed(self, garment: Garment, parts: Int) -> Int {
  if parts <= 0 or parts > max_parts { return 0 }
  piece = Piece { stack: garment.stack, layer: garment.layer, part: parts - 1 }
  @cloth_needed(garment, parts - 1) + if @is_spoiled(piece) { @cloth_for(piece) } else { 0 }
}

// Returns the garment's flawed pieces, in the order of its parts.
pub fn Job.flawed_pieces(self, garment: Garment) -> List<Piece> {
  require garment.stack < @stacks.size and garment.layer < @layers.size
  claim every piece: Piece {
    result.has(piece) == (piece.garment() == garment and @is_spoiled(piece))
  }

  claim every i in 0..result.size {
    every j in 0..i { result[j].part < result[i].part }
  }

  claim result.sum(piece => @cloth_for(piece))
    == @cloth_needed(garment, @stacks[garment.stack].parts.size)

  var flawed = List<Piece>()
  for part in 0..@stacks[garment.stack].parts.size {
    invariant every piece: Piece {
      flawed.has(piece) == (piece.garment() == garment and piece.part < part and @is_spoiled(piece))
    }

    if @is_flawed(garment.piece(part)) { flawed.push(garment.piece(part)) }
  }

  flawed
}
