// Finds tickets that can't both be right, from nothing but what's printed on them.
import bitset { BitSet }
import ./ticket { BundleNumber, Name, PartNumber, StackNumber, Ticket }

pub table Clash  | message: Str {
  repeated_piece | "repeats a piece"
  mixed_shades   | "mixes shades"
}

// The layers of one stack that are on some ticket. A cut can have ten million pieces, so each is
// just a bit.
type SeenStack {
  by_part: Map<PartNumber, BitSet> = Map(),
  by_shade: Map<Name, BitSet> = Map(),
  in_any_shade: BitSet = BitSet.new(),
  in_two_shades: BitSet = BitSet.new(),
}

// Returns true if any of the ticket's pieces was already there.
fn SeenStack.add_pieces(edit self, ticket: Ticket) -> Bool {
  edit layers = @by_part.get_or_insert(ticket.part, BitSet.new())
  var is_repeated = false
  for layer in ticket.first_layer..=ticket.last_layer {
    if not layers.add(layer) { is_repeated = true }
  }

  is_repeated
}

// Returns true if any of the ticket's garments was already there in another shade.
fn SeenStack.add_shade(edit self, ticket: Ticket) -> Bool {
  edit layers = @by_shade.get_or_insert(ticket.shade, BitSet.new())
  var is_mixed = false
  for layer in ticket.first_layer..=ticket.last_layer {
    if layers.add(layer) and not @in_any_shade.add(layer) { @in_two_shades.add(layer) }
    if @in_two_shades.has(layer) { is_mixed = true }
  }

  is_mixed
}

// Each key begins with the cut, since different cuts use the same numbers.
pub type Clashes {
  stacks: Map<(Name, StackNumber), SeenStack> = Map(),
  bundle_shades: Map<(Name, BundleNumber), Set<Name>> = Map(),
}

pub fn Clashes.new() -> Clashes { Clashes {} }

// Says how the ticket clashes with those that were added before it, including any that clashed.
pub fn Clashes.add(edit self, ticket: Ticket) -> Clash? {
  edit stack = @stacks.get_or_insert((ticket.cut, ticket.stack), SeenStack {})
  repeats_piece = stack.add_pieces(ticket)
  mixes_garment = stack.add_shade(ticket)
  edit shades = @bundle_shades.get_or_insert((ticket.cut, ticket.bundle), Set())
  shades.add(ticket.shade)
  if repeats_piece {
    :repeated_piece
  } else if mixes_garment or shades.size > 1 {
    :mixed_shades
  } else {
    none
  }
}

pub fn Clash.describe(self, ticket: Ticket) -> Text {
  place = "cut {ticket.cut}, bundle {ticket.bundle}, part {ticket.part.zero_pad(2)}"
  "{place}, {ticket.layers()}: {@message}"
}
