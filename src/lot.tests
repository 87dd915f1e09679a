import ./plan { make_plan }
import ./printout
import ./samples { job_of }

test "the old parser reads back a held replacement from a roll with the longest id" {
  var job = job_of([0], 5)
  job.rolls[0].id = "TWELVE-CHARS"
  lot = Lot { ..make_plan(job).lots[0], kind: :held_replacement }
  expect lot.ticket(job).note == "HOLD REPL 01-001-01 OF TWELVE-CHARS"
  expect printout.check_read_back(job, [lot]) succeeds
}
