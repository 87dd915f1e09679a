import ./plan { make_plan }
import ./samples { back, front, job_of }

test "a hold doesn't blame the shade when its rolls have the cloth between them" {
  // The back comes first, and takes R1's cloth. It could have come from R2, and the front from R1.
  var job = job_of([0], 5, [front(1), back(1)], [1100, 600, 0])
  job.stacks[0].parts.reverse()
  expect for_cutter(job, make_plan(job)) == [
    "bundle 1: HOLD, no single roll of shade A has enough left to recut 01-001-01 BACK, 01-001-02 FRONT",
  ]
}
