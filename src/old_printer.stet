// What the older printer writes, copied by hand from legacy/ticket_writer.py. Only claims use this.
// It's what the command is judged against, so it must not share code with the command.

// Python's %-12s.
pub spec fn left(text: [u8], width: Int) -> [u8] { text + repeated_byte(' ', width - text.size) }

pub spec data OldTicket {
  cut: List<u8>,
  style: List<u8>,
  bundle: Int,
  size: List<u8>,
  stack: Int,
  part: Int,
  part_name: List<u8>,
  roll: List<u8>,
  shade: List<u8>,
  first_layer: Int,
  last_layer: Int,
  note: List<u8>,
}

pub spec fn format_body(t: OldTicket) -> [u8] {
  bundle = zero_padded(t.bundle, 5)
  stack = zero_padded(t.stack, 2)
  part = zero_padded(t.part, 2) + " " + left(t.part_name, 12)
  layers = zero_padded(t.first_layer, 3) + "-" + zero_padded(t.last_layer, 3)
  quantity = zero_padded(t.last_layer - t.first_layer + 1, 3)

  ("| CUT    " + left(t.cut, 12) + "  STYLE " + left(t.style, 12) + "    |\n")
    + ("| BUNDLE " + bundle + "         SIZE  " + left(t.size, 12) + "    |\n")
    + ("| STACK  " + stack + "            PART  " + part + " |\n")
    + ("| ROLL   " + left(t.roll, 12) + "  SHADE " + left(t.shade, 12) + "    |\n")
    + ("| LAYERS " + layers + "       QTY   " + quantity + "             |\n")
    + ("| NOTE   " + left(t.note, 35) + " |\n")
}

pub spec fn format_ticket(t: OldTicket) -> [u8] {
  opaque
  body = format_body(t)
  check = zero_padded(big_endian(body) % 97, 2)
  "+--------------------------------------------+\n"
    + body
    + ("+--------------------------------- CHECK " + check + " -+\n")
}
