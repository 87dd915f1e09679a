// A ticket's fields, and the fixed layout that the older writer set for them.

pub const max_layers = 999
pub const max_stacks = 99
pub const max_parts = 99
pub const lines_per_ticket = 8

// The layout pads with spaces, so a space at either end of a field wouldn't read back.
fn fits(text: Str, width: Int) -> Bool {
  text.size <= width and text.bytes.all(byte => byte is ' '..='~') and text == text.trim()
}

pub type Name = Text
  where it.size > 0 and fits(it, 12),
    "must be 1 to 12 printable ASCII characters, with no space at either end"

pub type Note = Text where fits(it, 35)
pub type BundleNumber = Int where 1 <= it <= 99_999
pub type StackNumber = Int where 1 <= it <= max_stacks
pub type PartNumber = Int where 1 <= it <= max_parts
pub type LayerNumber = Int where 1 <= it <= max_layers

// Stands for one part of one stack, in each of the layers from the first to the last.
pub data Ticket {
  cut: Name,
  style: Name,
  bundle: BundleNumber,
  size: Name,
  stack: StackNumber,
  part: PartNumber,
  part_name: Name,
  roll: Name,
  shade: Name,
  first_layer: LayerNumber,
  last_layer: LayerNumber,
  note: Note,
} where first_layer <= last_layer

pub const hold_note = "HOLD: GARMENT INCOMPLETE"

// Names a piece by its stack, layer and part, as in 02-015-01.
pub fn piece_id(stack: Int, layer: Int, part: Int) -> Text {
  "{stack.zero_pad(2)}-{layer.zero_pad(3)}-{part.zero_pad(2)}"
}

// The old layout has no field for a replaced piece, so the note names it, and the roll it came
// from.
pub fn replacement_note(piece: Str, roll: Str) -> Text { "REPLACES {piece} OF {roll}" }

pub fn Ticket.quantity(self) -> Int { @last_layer - @first_layer + 1 }

// Says which ticket this is, in a report.
pub fn Ticket.title(self) -> Text {
  layers = if @quantity() == 1 {
    "layer {@first_layer}"
  } else {
    "layers {@first_layer}-{@last_layer}"
  }

  "bundle {@bundle}, {@size} {@part_name}, {layers}"
}

// Reads the bytes as one number in base 256, and returns its remainder by 97.
fn check_number(body: [u8]) -> Int {
  var remainder = 0
  for byte in body { remainder = (remainder * 256 + byte) % 97 }
  remainder
}

pub fn Ticket.printed(self) -> Text {
  layers = "{@first_layer.zero_pad(3)}-{@last_layer.zero_pad(3)}"
  body = """
    | CUT    {@cut.pad_end(12)}  STYLE {@style.pad_end(15)} |
    | BUNDLE {@bundle.zero_pad(5)}         SIZE  {@size.pad_end(15)} |
    | STACK  {@stack.zero_pad(2)}            PART  {@part.zero_pad(2)} {@part_name.pad_end(12)} |
    | ROLL   {@roll.pad_end(12)}  SHADE {@shade.pad_end(15)} |
    | LAYERS {layers}       QTY   {@quantity().zero_pad(3)}             |
    | NOTE   {@note.pad_end(35)} |

    """

  """
    +--------------------------------------------+
    {body}+--------------------------------- CHECK {check_number(body).zero_pad(2)} -+

    """
}
