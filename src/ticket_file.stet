// Reads a file of tickets with the old parser, a batch at a time.
import io
import ./old_writer { Damaged, OldWriter }
import ./ticket { Ticket, lines_per_ticket }

const lines_per_batch = 1000 * lines_per_ticket

fn parse_batch(batch: [u8], lines_before: Int) -> List<Ticket> {
  OldWriter.parse(batch) catch e {
    line = lines_before.checked_add(e.line) else panic("the parser names a line of the batch")
    fail Damaged { line, reason: e.reason }
  }
}

pub fn each_ticket(take input: io.Reader, visit: fn(Ticket)) {
  var batch = List<u8>(), lines_read = 0, lines_parsed = 0
  input.each_line(line => {
    batch.extend(line)
    batch.push('\n')
    lines_read += 1
    if lines_read - lines_parsed == lines_per_batch {
      for ticket in parse_batch(batch, lines_parsed) { visit(ticket) }
      batch.clear()
      lines_parsed = lines_read
    }
  })

  for ticket in parse_batch(batch, lines_parsed) { visit(ticket) }
}
