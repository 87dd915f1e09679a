import ./samples { job_of }

// Returns the layers of each bundle in one stack, numbered as on tickets.
fn breaks(bundles: [Bundle], stack: Size) -> Text {
  bundles.filter(each => each.stack == stack).map(each => "{each.from + 1}-{each.to}").join(" ")
}

test "a stack is tied off in full bundles from the bottom" {
  stack = each(0, 1)
  expect breaks(divide(job_of([0, 0, 0, 0, 0], 2), Set()), stack) == "1-2 3-4 5-5"
  expect breaks(divide(job_of([0, 0, 0, 0], 2), Set()), stack) == "1-2 3-4"
  expect breaks(divide(job_of([0, 0], Int.max_value()), Set()), stack) == "1-2"
}

test "a bundle ends where the roll changes, even within a shade" {
  expect breaks(divide(job_of([0, 0, 0, 1, 1, 2, 0], 2), Set()), 0) == "1-2 3-3 4-5 6-6 7-7"
}

test "incomplete garments are tied apart from the rest, and held" {
  incomplete = Set.of([Garment { stack: 0, layer: 1 }, Garment { stack: 0, layer: 2 }])
  bundles = divide(job_of([0, 0, 0, 0, 0], 4), incomplete)
  expect breaks(bundles, 0) == "1-1 2-3 4-5" and breaks(bundles, 1) == "1-4 5-5"
  expect bundles.map(each => each.is_held) == [false, true, false, false, false]
}
