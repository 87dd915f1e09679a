// A ticket's fields, and the fixed layout that the older writer set for them.
import ./old_printer { OldTicket, format_body, format_ticket, left }

pub const max_bundles = 99_999
pub const max_layers = 999
pub const max_stacks = 99
pub const max_parts = 99
pub const lines_per_ticket = 8

// The layout pads with spaces, so a space at either end of a field wouldn't read back.
fn fits(text: Str, width: Int) -> Bool {
  text.size <= width and text.bytes.all(byte => byte is ' '..='~') and text == text.trim()
}

pub type Name = Text
  where it.size > 0 and fits(it, 12),
    "must be 1 to 12 printable ASCII characters, with no space at either end"

pub type Note = Text where fits(it, 35)
pub type BundleNumber = Int where 1 <= it <= max_bundles
pub type StackNumber = Int where 1 <= it <= max_stacks
pub type PartNumber = Int where 1 <= it <= max_parts
pub type LayerNumber = Int where 1 <= it <= max_layers

// Stands for one part of one stack, in each of the layers from the first to the last.
pub data Ticket {
  cut: Name,
  style: Name,
  bundle: BundleNumber,
  size: Name,
  stack: StackNumber,
  part: PartNumber,
  part_name: Name,
  roll: Name,
  shade: Name,
  first_layer: LayerNumber,
  last_layer: LayerNumber,
  note: Note,
} where first_layer <= last_layer

pub const hold_note = "HOLD: GARMENT INCOMPLETE"

// These three say how a person reads a note, for claims about the code that writes it.
pub spec fn reads_as_piece(id: [u8], stack: Int, layer: Int, part: Int) -> Bool {
  id.size == 9
    and id[2] == '-'
    and id[6] == '-'
    and parsed_int(id[..2]) == some(stack)
    and parsed_int(id[3..6]) == some(layer)
    and parsed_int(id[7..]) == some(part)
}

pub spec fn says_replaces(note: [u8], stack: Int, layer: Int, part: Int, roll: [u8]) -> Bool {
  note.size == 22 + roll.size
    and note[..9] == "REPLACES "
    and reads_as_piece(note[9..18], stack, layer, part)
    and note[18..22] == " OF "
    and note[22..] == roll
}

pub spec fn says_held_replacement(
  note: [u8],
  stack: Int,
  layer: Int,
  part: Int,
  roll: [u8],
) -> Bool {
  note.size == 23 + roll.size
    and note[..10] == "HOLD REPL "
    and reads_as_piece(note[10..19], stack, layer, part)
    and note[19..23] == " OF "
    and note[23..] == roll
}

// Names a piece by its stack, layer and part, as in 02-015-01.
pub fn piece_id(stack: StackNumber, layer: LayerNumber, part: PartNumber) -> Text {
  claim reads_as_piece(result, stack, layer, part)
  claim every byte in result.bytes { byte is ' '..='~' }

  "{stack.zero_pad(2)}-{layer.zero_pad(3)}-{part.zero_pad(2)}"
}

// The old layout has no field for a replaced piece, so the note names it, and the roll it came
// from.
pub fn replacement_note(
  stack: StackNumber,
  layer: LayerNumber,
  part: PartNumber,
  roll: Name,
) -> Note {
  claim never panics
  claim says_replaces(result, stack, layer, part, roll)

  "REPLACES {piece_id(stack, layer, part)} OF {roll}"
}

// "HOLD" and "REPLACES" together wouldn't leave room for the longest roll id.
pub fn held_replacement_note(
  stack: StackNumber,
  layer: LayerNumber,
  part: PartNumber,
  roll: Name,
) -> Note {
  claim never panics
  claim says_held_replacement(result, stack, layer, part, roll)

  "HOLD REPL {piece_id(stack, layer, part)} OF {roll}"
}

fn Ticket.is_held_replacement(self) -> Bool { @note.starts_with("HOLD REPL ") }

pub fn Ticket.is_held(self) -> Bool { @note == hold_note or @is_held_replacement() }

pub fn Ticket.is_replacement(self) -> Bool {
  @note.starts_with("REPLACES") or @is_held_replacement()
}

pub fn Ticket.quantity(self) -> Int { @last_layer - @first_layer + 1 }

pub fn Ticket.layers(self) -> Text {
  if @quantity() == 1 { "layer {@first_layer}" } else { "layers {@first_layer}-{@last_layer}" }
}

// Says which ticket this is, in a report.
pub fn Ticket.title(self, with_part_number: Bool = false) -> Text {
  number = if with_part_number { " (part {@part.zero_pad(2)})" } else { "" }
  "bundle {@bundle}, {@size} {@part_name}{number}, {@layers()}"
}

// Reads the bytes as one number in base 256, and returns its remainder by 97.
fn check_number(body: [u8]) -> Int {
  claim result == big_endian(body) % 97

  var remainder = 0
  for byte in body { remainder = (remainder * 256 + byte) % 97 }

  remainder
}

pub spec fn Ticket.as_old(self) -> OldTicket {
  OldTicket {
    cut: @cut.bytes,
    style: @style.bytes,
    bundle: @bundle,
    size: @size.bytes,
    stack: @stack,
    part: @part,
    part_name: @part_name.bytes,
    roll: @roll.bytes,
    shade: @shade.bytes,
    first_layer: @first_layer,
    last_layer: @last_layer,
    note: @note.bytes,
  }
}

proof fn ascii_has_a_char_per_byte(text: [u8]) {
  require every byte in text { byte < 128 }
  claim text.char_count() == text.size
}

proof fn name_is_padded(name: Name) {
  claim name.bytes.pad_end(12, ' ') == left(name, 12)
  claim name.bytes.pad_end(15, ' ') == left(name, 12) + "   "

  ascii_has_a_char_per_byte(name)
}

// Any ticket has the bytes that the old writer would give its fields.
pub fn Ticket.printed(self) -> Text {
  claim never panics
  claim result == format_ticket(@as_old())

  proof name_is_padded(@cut)
  proof name_is_padded(@style)
  proof name_is_padded(@size)
  proof name_is_padded(@part_name)
  proof name_is_padded(@roll)
  proof name_is_padded(@shade)
  proof ascii_has_a_char_per_byte(@note)
  layers = "{@first_layer.zero_pad(3)}-{@last_layer.zero_pad(3)}"
  body = """
    | CUT    {@cut.pad_end(12)}  STYLE {@style.pad_end(15)} |
    | BUNDLE {@bundle.zero_pad(5)}         SIZE  {@size.pad_end(15)} |
    | STACK  {@stack.zero_pad(2)}            PART  {@part.zero_pad(2)} {@part_name.pad_end(12)} |
    | ROLL   {@roll.pad_end(12)}  SHADE {@shade.pad_end(15)} |
    | LAYERS {layers}       QTY   {@quantity().zero_pad(3)}             |
    | NOTE   {@note.pad_end(35)} |

    """

  prove body == format_body(@as_old())
  """
    +--------------------------------------------+
    {body}+--------------------------------- CHECK {check_number(body).zero_pad(2)} -+

    """
}
