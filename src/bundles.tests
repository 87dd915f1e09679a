import ./job { Flaw }
import ./print_model
import ./samples { back, front, job_of }

// Returns the layers of each bundle in one stack, numbered as on tickets.
fn breaks(bundles: [Bundle], stack: Size) -> Text {
  bundles.filter(each => each.stack == stack).map(each => "{each.from + 1}-{each.to}").join(" ")
}

test "a flawless job from a single roll is tied off in full bundles from the bottom" {
  stack = each(0, 1)
  expect breaks(divide(job_of([0, 0, 0, 0, 0], 2), Set()), stack) == "1-2 3-4 5-5"
  expect breaks(divide(job_of([0, 0, 0, 0], 2), Set()), stack) == "1-2 3-4"
  expect breaks(divide(job_of([0, 0], Int.max_value()), Set()), stack) == "1-2"
  expect breaks(divide(job_of(List.filled(13, 1), 12), Set()), stack) == "1-12 13-13"
}

test "a single roll is evened out if the job records any flaw, even one that touches no piece" {
  var job = job_of(List.filled(13, 0), 12)
  job.layers[each(0, 12)].flaws.push(Flaw { along: each((0, 0), (9000, 9000)), across: (0, 0) })
  expect breaks(divide(job, Set()), each(0, 1)) == "1-7 8-13"
}

// Returns the sizes of the bundles in a run of this many layers.
fn sizes_of_run(layers: Size, limit: BundleSize) -> List<Int> {
  bundles = divide(job_of(List.filled(layers, 0), limit, [front(1)]), Set())
  bundles.filter(each => each.stack == 0).map(each => each.to - each.from)
}

test "a run is shared evenly among the fewest bundles, with the larger ones first" {
  expect sizes_of_run(13, 12) == [7, 6]
  expect sizes_of_run(26, 12) == [9, 9, 8]
  expect sizes_of_run(24, 12) == [12, 12]
  expect sizes_of_run(999, 998) == [500, 499]
  expect sizes_of_run(999, Int.max_value()) == [999]
}

test "a run is divided as the plain planner deals it out" {
  (layers, limit) = (each(1..=50), each(1..=14))
  expect sizes_of_run(layers, limit) == print_model.bundle_sizes(layers, limit, evens_out: true)
}

test "a bundle ends where the roll changes, even within a shade" {
  expect breaks(divide(job_of([0, 0, 0, 1, 1, 2, 0], 2), Set()), 0) == "1-2 3-3 4-5 6-6 7-7"
}

test "incomplete garments are tied apart from the rest, and held" {
  incomplete = Set.of([Garment { stack: 0, layer: 1 }, Garment { stack: 0, layer: 2 }])
  bundles = divide(job_of([0, 0, 0, 0, 0], 4, [front(2), back(3)]), incomplete)
  expect breaks(bundles, 0) == "1-1 2-3 4-5" and breaks(bundles, 1) == "1-3 4-5"
  expect bundles.map(each => each.is_held) == [false, true, false, false, false]
}
