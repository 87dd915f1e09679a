// Turns a plan's lots into text, and checks that text against the older writer. It goes a batch at
// a time, so that a large job's text is never in memory all at once.
import ./job { Job }
import ./old_writer { OldWriter }
import ./plan { Lot }
import ./ticket { Ticket }

const batch_size = 1000

pub data Misread {}

fn printed(tickets: [Ticket]) -> Text { tickets.map(each => each.printed()).join("") }

// Fails unless the old parser reads every ticket back as it was meant.
pub fn check_read_back(job: Job, lots: [Lot]) {
  for batch in lots.chunks(batch_size) {
    tickets = batch.map(lot => lot.ticket(job))
    parsed = OldWriter.parse(printed(tickets)) catch _ { fail Misread {} }
    if parsed != tickets { fail Misread {} }
  }
}

pub fn write<E>(job: Job, lots: [Lot], add: fn([u8]) fails E) {
  for batch in lots.chunks(batch_size) { add(printed(batch.map(lot => lot.ticket(job)))) }
}
