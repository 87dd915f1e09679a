import ./samples { back, front, job_of }

// Returns a line for each ticket of the first stack.
fn tickets_of(job: Job) -> List<Text> {
  tickets = make_plan(job).lots.map(lot => lot.ticket(job)).filter(each => each.stack == 1)
  tickets.map(each => {
    line = "{each.bundle} {each.part_name} {each.first_layer}-{each.last_layer} {each.roll} {each.shade} {each.note}"
    copy line.trim()
  })
}

test "each bundle has a ticket for each part, which names its roll and shade" {
  expect tickets_of(job_of([0, 0, 2], 5))
    == ["1 FRONT 1-2 R1 A", "1 BACK 1-2 R1 A", "2 FRONT 3-3 R3 B", "2 BACK 3-3 R3 B"]
}

test "the usable pieces of an incomplete garment are held, and its flawed ones are left out" {
  expect tickets_of(job_of([0, 0, 0], 5, [front(2), back(3)])) == [
    "1 FRONT 1-1 R1 A",
    "1 BACK 1-1 R1 A",
    "2 FRONT 3-3 R1 A HOLD: GARMENT INCOMPLETE",
    "2 BACK 2-2 R1 A HOLD: GARMENT INCOMPLETE",
  ]
}

test "a replacement keeps its place in the bundle, and names both rolls and the piece" {
  expect tickets_of(job_of([0, 0, 0], 5, [front(2)], [0, 700, 0])) == [
    "1 FRONT 1-1 R1 A",
    "1 FRONT 2-2 R2 A REPLACES 01-002-01 OF R1",
    "1 FRONT 3-3 R1 A",
    "1 BACK 1-3 R1 A",
  ]
}
