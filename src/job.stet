// What lies on the cutting table. Layers of cloth are spread one above another, and each garment
// that's drawn on the marker is cut through all of them, which makes a stack. Rolls, layers, stacks
// and parts are indexed from 0 here, and numbered from 1 wherever a person sees them.
import json { Json }
import ./ticket { Name, max_layers, max_parts, max_stacks }

pub type BundleSize = Int where it >= 1
pub type Parts = List<Part> where 1 <= it.size <= max_parts, "must have 1 to 99 parts"
pub type Stacks = List<Stack> where 1 <= it.size <= max_stacks, "must have 1 to 99 stacks"

pub data Roll { id: Name, shade: Name }
pub data Part { name: Name }
pub data Stack { size: Name, parts: Parts }
pub data Layer { roll: Size }

pub Roll is Json
pub Stack is Json

pub data Job {
  cut: Name,
  style: Name,
  bundle_size: BundleSize,
  rolls: List<Roll>,
  layers: List<Layer>,
  stacks: Stacks,
} where 1 <= layers.size <= max_layers and every layer in layers { layer.roll < rolls.size }

pub data Garment { stack: Size, layer: Size }
pub data Piece { stack: Size, layer: Size, part: Size }

pub spec fn Job.has_garment(self, garment: Garment) -> Bool {
  garment.stack < @stacks.size and garment.layer < @layers.size
}

pub spec fn Job.has_piece(self, piece: Piece) -> Bool {
  piece.stack < @stacks.size
    and piece.layer < @layers.size
    and piece.part < @stacks[piece.stack].parts.size
}
