// Calls the older Python writer, legacy/ticket_writer.py. old_writer.py answers the port.
import ./ticket { Ticket }

// The line counts from 1, in the text that was passed.
pub data Damaged { line: Int, reason: Text }

pub port OldWriter {
  parse(text: [u8]) readonly -> List<Ticket> fails Damaged
}
