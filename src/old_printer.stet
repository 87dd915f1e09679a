// What the older printer writes, copied by hand from legacy/ticket_writer.py. Only claims use this.
// It's what the command is judged against, so it must not share code with the command.
import ./job { Job }

// Python's %-12s.
pub spec fn left(text: [u8], width: Int) -> [u8] { text + repeated_byte(' ', width - text.size) }

pub spec data OldTicket {
  cut: List<u8>,
  style: List<u8>,
  bundle: Int,
  size: List<u8>,
  stack: Int,
  part: Int,
  part_name: List<u8>,
  roll: List<u8>,
  shade: List<u8>,
  first_layer: Int,
  last_layer: Int,
  note: List<u8>,
}

pub spec fn format_body(t: OldTicket) -> [u8] {
  bundle = zero_padded(t.bundle, 5)
  stack = zero_padded(t.stack, 2)
  part = zero_padded(t.part, 2) + " " + left(t.part_name, 12)
  layers = zero_padded(t.first_layer, 3) + "-" + zero_padded(t.last_layer, 3)
  quantity = zero_padded(t.last_layer - t.first_layer + 1, 3)

  ("| CUT    " + left(t.cut, 12) + "  STYLE " + left(t.style, 12) + "    |\n")
    + ("| BUNDLE " + bundle + "         SIZE  " + left(t.size, 12) + "    |\n")
    + ("| STACK  " + stack + "            PART  " + part + " |\n")
    + ("| ROLL   " + left(t.roll, 12) + "  SHADE " + left(t.shade, 12) + "    |\n")
    + ("| LAYERS " + layers + "       QTY   " + quantity + "             |\n")
    + ("| NOTE   " + left(t.note, 35) + " |\n")
}

pub spec fn format_ticket(t: OldTicket) -> [u8] {
  opaque
  body = format_body(t)
  check = zero_padded(big_endian(body) % 97, 2)
  "+--------------------------------------------+\n"
    + body
    + ("+--------------------------------- CHECK " + check + " -+\n")
}

// The ticket for one part of a bundle. As in the Python, everything here counts from 1.
pub spec fn print_part(
  job: Job,
  bundle: Int,
  stack: Int,
  part: Int,
  first: Int,
  last: Int,
) -> [u8] {
  stacked = job.stacks.get(stack - 1) else return []
  drawn = stacked.parts.get(part - 1) else return []
  roll = job.rolls[job.layers[0].roll]
  format_ticket(OldTicket {
    cut: job.cut.bytes,
    style: job.style.bytes,
    bundle,
    size: stacked.size.bytes,
    stack,
    part,
    part_name: drawn.name.bytes,
    roll: roll.id.bytes,
    shade: roll.shade.bytes,
    first_layer: first,
    last_layer: last,
    note: [],
  })
}

// The tickets for a bundle's first `parts` parts.
pub spec fn print_parts(
  job: Job,
  bundle: Int,
  stack: Int,
  parts: Int,
  first: Int,
  last: Int,
) -> [u8] {
  if parts <= 0 { return [] }
  print_parts(job, bundle, stack, parts - 1, first, last)
    + print_part(job, bundle, stack, parts, first, last)
}

// What's left to print when the next bundle has this number, and starts at this stack and layer.
pub spec fn print_from(job: Job, bundle: Int, stack: Int, first: Int) -> [u8] {
  decreases (job.stacks.size - stack + 1, max(job.layers.size - first + 1, 0))

  stacked = job.stacks.get(stack - 1) else return []
  if first > job.layers.size { return print_from(job, bundle, stack + 1, 1) }
  last = min(first + job.bundle_size - 1, job.layers.size)
  print_parts(job, bundle, stack, stacked.parts.size, first, last)
    + print_from(job, bundle + 1, stack, first + job.bundle_size)
}

pub spec fn print_job(job: Job) -> [u8] { print_from(job, 1, 1, 1) }
