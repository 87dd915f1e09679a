// Calls the older Python writer, legacy/ticket_writer.py. old_writer.py answers the port.
import ./ticket { Ticket }

// The line counts from 1, in the text that was passed.
pub data Damaged { line: Int, reason: Text }

// The only kind of job that the old printer knows. Each stack has a size and its parts' names.
pub data SimpleJob {
  cut: Text,
  style: Text,
  roll: Text,
  shade: Text,
  layers: Int,
  bundle_size: Int,
  stacks: List<(Text, List<Text>)>,
}

// The old printer, partway through a job.
pub foreign type OldPrinter

pub port OldWriter {
  parse(text: [u8]) readonly -> List<Ticket> fails Damaged
  OldPrinter.start(job: SimpleJob) -> OldPrinter

  // Returns the text of the next ticket, which is empty if there are no more.
  OldPrinter.next(edit self) -> List<u8>
}
