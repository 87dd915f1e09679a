// Follows tickets back to their rolls, from nothing but what's printed on them.
import ./ticket { BundleNumber, Ticket }

data Origin { cut: Text, roll: Text, shade: Text }
data Yield { pieces: Int = 0, bundles: Set<BundleNumber> = Set(), notes: Text = "" }

pub type Trace { by_origin: Map<Origin, Yield> }

pub fn Trace.new() -> Trace { Trace { by_origin: Map() } }

pub fn Trace.is_empty(self) -> Bool { @by_origin.is_empty() }

pub fn Trace.add(edit self, ticket: Ticket) {
  origin = Origin { cut: ticket.cut, roll: ticket.roll, shade: ticket.shade }
  edit found = @by_origin.get_or_insert(origin, Yield {})
  found.pieces = found.pieces.checked_add(ticket.quantity()) else panic("no run reads 2^63 pieces")
  found.bundles.add(ticket.bundle)
  if not ticket.note.is_empty() { found.notes.add("  {ticket.title()}: {ticket.note}\n") }
}

// Writes sorted numbers as in "1-3, 7".
fn as_ranges(numbers: [BundleNumber]) -> Text {
  var ranges = List<Text>(), start = 0
  for at, number in numbers {
    if numbers.get(at + 1) == number + 1 { continue }
    ranges.push(if start == at { "{number}" } else { "{numbers[start]}-{number}" })
    start = at + 1
  }

  ranges.join(", ")
}

// Has a line for each roll, and below it one for each of its tickets that has a note.
pub fn Trace.report(self) -> Text {
  var report = ""
  for origin in @by_origin.keys().sorted_by(each => (each.cut[..], each.roll[..], each.shade[..])) {
    found = @by_origin[origin]
    noun = if found.bundles.size == 1 { "bundle" } else { "bundles" }
    report.add("cut {origin.cut}, roll {origin.roll}, shade {origin.shade}: ")
    report.add("{found.pieces.with_noun("piece", "pieces")}, in {noun} ")
    report.add("{as_ranges(found.bundles.keys().sorted())}\n{found.notes}")
  }

  report
}

expect as_ranges([1, 2, 3, 7, 9, 10]) == "1-3, 7, 9-10"
