// What the tests of several modules do with tickets.
import ./audit { Audit, Purpose }
import ./job { Job }
import ./lot { Lot }
import ./plan { make_plan }
import ./ticket { Ticket }

pub fn tickets_of(job: Job, lots: [Lot]) -> List<Ticket> { lots.map(lot => lot.ticket(job)) }

// These come from the real planner, and not the plain one.
pub fn planned_tickets(job: Job) -> List<Ticket> { tickets_of(job, make_plan(job).lots) }

// Returns a line for each ticket, with its bundle, part, layers, roll, shade and note.
pub fn summary(tickets: [Ticket]) -> List<Text> {
  tickets.map(each => {
    pieces = "{each.bundle} {each.part_name} {each.first_layer}-{each.last_layer}"
    line = "{pieces} {each.roll} {each.shade} {each.note}"
    copy line.trim()
  })
}

pub fn first_stack_summary(job: Job, lots: [Lot]) -> List<Text> {
  summary(tickets_of(job, lots).filter(each => each.stack == 1))
}

// Returns what the audit finds.
pub fn problems_in(job: Job, tickets: [Ticket], purpose: Purpose = :trace) -> List<Text> {
  var audit = Audit.new(job, purpose)
  for ticket in tickets { audit.add(ticket) }
  audit.finish().text.lines().map(line => Text(line.trim_prefix("problem: ")))
}
