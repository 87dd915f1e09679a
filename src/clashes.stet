// Finds tickets that can't both be right, from nothing but what's printed on them.
import bitset { BitSet }
import ./ticket { BundleNumber, Name, PartNumber, StackNumber, Ticket }

pub table Clash  | message: Str {
  repeated_piece | "repeats a piece"
  mixed_shades   | "mixes shades"
}

// These say what a clash is. They must not call the code that finds one.
spec fn has_layer(ticket: Ticket, layer: Int) -> Bool {
  ticket.first_layer <= layer <= ticket.last_layer
}

pub spec fn share_a_garment(a: Ticket, b: Ticket) -> Bool {
  a.stack == b.stack and any layer in a.first_layer..=a.last_layer { has_layer(b, layer) }
}

pub spec fn share_a_piece(a: Ticket, b: Ticket) -> Bool {
  a.cut == b.cut and a.part == b.part and share_a_garment(a, b)
}

pub spec fn mix_shades(a: Ticket, b: Ticket) -> Bool {
  a.cut == b.cut and a.shade != b.shade and (a.bundle == b.bundle or share_a_garment(a, b))
}

// The layers of one stack that are on some ticket. A cut can have ten million pieces, so each is
// just a bit.
type SeenStack {
  by_part: Map<PartNumber, BitSet> = Map(),
  by_shade: Map<Name, BitSet> = Map(),
  in_any_shade: BitSet = BitSet.new(),
  in_two_shades: BitSet = BitSet.new(),
}

spec fn SeenStack.has_piece(self, part: PartNumber, layer: Int) -> Bool {
  @by_part.get(part) is some(layers) and layers.has(layer)
}

spec fn SeenStack.has_shade(self, shade: Name, layer: Int) -> Bool {
  @by_shade.get(shade) is some(layers) and layers.has(layer)
}

spec fn SeenStack.has_other_shade(self, shade: Name, layer: Int) -> Bool {
  any other: Name { other != shade and @has_shade(other, layer) }
}

// The last two sets follow from `by_shade`.
spec fn SeenStack.is_sound(self) -> Bool {
  (every layer: Int {
    @in_any_shade.has(layer) == any shade: Name { @has_shade(shade, layer) }
  })
    and (every layer: Int {
      if @in_two_shades.has(layer) { @in_any_shade.has(layer) }
    })
    and every layer: Int {
      every shade: Name {
        if @has_shade(shade, layer) { @in_two_shades.has(layer) == @has_other_shade(shade, layer) }
      }
    }
}

// Returns true if any of the ticket's pieces was already there.
fn SeenStack.add_pieces(edit self, ticket: Ticket) -> Bool {
  claim result == any layer in ticket.first_layer..=ticket.last_layer {
    (old self).has_piece(ticket.part, layer)
  }

  claim every part: PartNumber {
    every layer: Int {
      @has_piece(part, layer)
        == ((old self).has_piece(part, layer) or (part == ticket.part and has_layer(ticket, layer)))
    }
  }

  edit layers = @by_part.get_or_insert(ticket.part, BitSet.new())
  var is_repeated = false
  for layer in ticket.first_layer..ticket.last_layer + 1 {
    invariant every each: Int {
      layers.has(each)
        == ((old self).has_piece(ticket.part, each) or ticket.first_layer <= each < layer)
    }

    invariant is_repeated
      == any each in ticket.first_layer..layer { (old self).has_piece(ticket.part, each) }

    if not layers.add(layer) { is_repeated = true }
  }

  is_repeated
}

// Returns true if any of the ticket's garments was already there in another shade.
fn SeenStack.add_shade(edit self, ticket: Ticket) -> Bool {
  proved require @is_sound()
  claim @is_sound()
  claim result == any layer in ticket.first_layer..=ticket.last_layer {
    (old self).has_other_shade(ticket.shade, layer)
  }

  claim every shade: Name {
    every layer: Int {
      @has_shade(shade, layer)
        == ((old self).has_shade(shade, layer)
          or (shade == ticket.shade and has_layer(ticket, layer)))
    }
  }

  edit layers = @by_shade.get_or_insert(ticket.shade, BitSet.new())
  var is_mixed = false
  for layer in ticket.first_layer..ticket.last_layer + 1 {
    invariant every each: Int {
      is_done = ticket.first_layer <= each < layer
      layers.has(each) == ((old self).has_shade(ticket.shade, each) or is_done)
        and @in_any_shade.has(each) == ((old @in_any_shade).has(each) or is_done)
        and @in_two_shades.has(each)
          == if is_done {
            (old self).has_other_shade(ticket.shade, each)
          } else {
            (old @in_two_shades).has(each)
          }
    }

    invariant is_mixed
      == any each in ticket.first_layer..layer { (old self).has_other_shade(ticket.shade, each) }

    if layers.add(layer) and not @in_any_shade.add(layer) { @in_two_shades.add(layer) }
    if @in_two_shades.has(layer) { is_mixed = true }
  }

  is_mixed
}

// Each key begins with the cut, since different cuts use the same numbers. The claims say that the
// maps have just the pieces, garments' shades and bundles' shades of the tickets that were added.
pub type Clashes {
  stacks: Map<(Name, StackNumber), SeenStack> = Map(),
  bundle_shades: Map<(Name, BundleNumber), Set<Name>> = Map(),
  pub readonly added: ProofOnly<List<Ticket>> = proof_only([]),
}
  claim every _, stack in @stacks { stack.is_sound() }
  claim every key: (Name, StackNumber) {
    every part: PartNumber {
      every layer: Int {
        (@stacks.get(key) is some(stack) and stack.has_piece(part, layer)) == any each in @added {
          (each.cut, each.stack) == key and each.part == part and has_layer(each, layer)
        }
      }
    }
  }
  claim every key: (Name, StackNumber) {
    every shade: Name {
      every layer: Int {
        (@stacks.get(key) is some(stack) and stack.has_shade(shade, layer)) == any each in @added {
          (each.cut, each.stack) == key and each.shade == shade and has_layer(each, layer)
        }
      }
    }
  }
  claim every key: (Name, BundleNumber) {
    every shade: Name {
      (@bundle_shades.get(key) is some(shades) and shades.has(shade))
        == any each in @added { (each.cut, each.bundle) == key and each.shade == shade }
    }
  }

pub fn Clashes.new() -> Clashes {
  claim result.added.size == 0

  Clashes {}
}

// Says how the ticket clashes with those that were added before it, including any that clashed.
pub fn Clashes.add(edit self, ticket: Ticket) -> Clash? {
  claim @added == old @added + [ticket]
  claim (result == :repeated_piece) == any each in old @added { share_a_piece(ticket, each) }
  claim (result is not none)
    == any each in old @added { share_a_piece(ticket, each) or mix_shades(ticket, each) }

  edit stack = @stacks.get_or_insert((ticket.cut, ticket.stack), SeenStack {})
  repeats_piece = stack.add_pieces(ticket)
  mixes_garment = stack.add_shade(ticket)
  edit shades = @bundle_shades.get_or_insert((ticket.cut, ticket.bundle), Set())
  shades.add(ticket.shade)
  mixes_bundle = shades.any(shade => shade != ticket.shade)
  prove repeats_piece == any each in @added { share_a_piece(ticket, each) }
  prove mixes_garment == any each in @added {
    each.cut == ticket.cut and each.shade != ticket.shade and share_a_garment(ticket, each)
  }

  prove mixes_bundle == any each in @added {
    each.cut == ticket.cut and each.shade != ticket.shade and each.bundle == ticket.bundle
  }

  @added = proof_only(@added + [ticket])
  if repeats_piece {
    :repeated_piece
  } else if mixes_garment or mixes_bundle {
    :mixed_shades
  } else {
    none
  }
}

pub fn Clash.describe(self, ticket: Ticket) -> Text {
  place = "cut {ticket.cut}, bundle {ticket.bundle}, part {ticket.part.zero_pad(2)}"
  "{place}, {ticket.layers()}: {@message}"
}
