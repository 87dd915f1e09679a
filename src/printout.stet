// Turns lots into text, and checks that text against the older writer. It goes a little at a time,
// so that a large job's text is never in memory all at once.
import io
import ./job { Job }
import ./lot { Lot, text_of }
import ./old_writer { OldPrinter, OldWriter, SimpleJob }
import ./ticket { Ticket }

const batch_size = 1000

pub data Misread {}

// The old parser is given these lots' text, and has to answer with their tickets.
fn check_batch(job: Job, lots: [Lot]) {
  proved require every lot in lots { lot.is_printable(job) }
  claim if succeeds {
    any OldWriter.parse(text) returned parsed {
      text == text_of(job, lots)
        and parsed.size == lots.size
        and every at, lot in lots { parsed[at] == lot.ticket(job) }
    }
  }

  var text = "", tickets = List<Ticket>()
  for at, lot in lots {
    invariant text == text_of(job, lots[..at])

    ticket = lot.ticket(job)
    text.add(ticket.printed())
    tickets.push(ticket)
  }

  parsed = OldWriter.parse(text) catch _ { fail Misread {} }
  if parsed != tickets { fail Misread {} }
}

spec fn was_read_back(job: Job, lot: Lot) -> Bool {
  any check_batch(checked_job, batch) returned _ { checked_job == job and batch.has(lot) }
}

// Fails unless the old parser reads every ticket back as it was meant.
pub fn check_read_back(job: Job, lots: [Lot]) {
  proved require every lot in lots { lot.is_printable(job) }
  claim if succeeds {
    every lot in lots { was_read_back(job, lot) }
  }

  var done: Size = 0
  while done < lots.size {
    batch = lots[done..].first_items(batch_size)
    check_batch(job, batch)
    done += batch.size
  }
}

pub fn write(job: Job, lots: [Lot]) {
  proved require every lot in lots { lot.is_printable(job) }
  claim if succeeds { io.printed() == text_of(job, lots) }

  io.with_stdout(add => for lot in lots { add(lot.ticket(job).printed()) })
}

pub table NotSimple | message: Str {
  several_rolls     | "its layers come from more than one roll"
  flaws             | "it has flaws"
}

// `ticket` counts from 1. One of the texts is empty if that printer had already stopped.
pub data Difference { ticket: Int, old_text: Text, new_text: Text }

fn as_simple(job: Job) -> SimpleJob {
  if job.layers.any(layer => layer.roll != job.layers[0].roll) { fail NotSimple.several_rolls }
  if job.layers.any(layer => not layer.flaws.is_empty()) { fail NotSimple.flaws }
  roll = job.rolls[job.layers[0].roll]
  SimpleJob {
    cut: job.cut,
    style: job.style,
    roll: roll.id,
    shade: roll.shade,
    layers: job.layers.size,
    bundle_size: job.bundle_size,
    stacks: job.stacks.map(stack => (stack.size, stack.parts.map(part => part.name))),
  }
}

// Returns the first ticket whose bytes aren't the old printer's, or none if they all are.
pub fn compare(job: Job, lots: [Lot]) -> Difference? {
  proved require every lot in lots { lot.is_printable(job) }

  var printer = OldPrinter.start(as_simple(job))
  for index in 0..=lots.size {
    // The last turn checks that the old printer has nothing more.
    new_text = if lots.get(index) is some(lot) { lot.ticket(job).printed() } else { "" }
    old_bytes = printer.next()
    if old_bytes != new_text.bytes {
      return Difference { ticket: index + 1, old_text: old_bytes.utf8_lossy(), new_text }
    }
  }

  none
}
