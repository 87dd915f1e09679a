import ./samples { awkward_job, back, front, job_of }

// Returns the roll that each of the flawed pieces is recut from. The layers are from R2, R2 and R3.
fn sources(flawed: [Piece], spare: [Millimeters; 3]) -> Text {
  job = job_of([1, 1, 2], 5, flawed, spare)
  rolls_of(flawed, choose_for_print(job))
}

fn rolls_of(flawed: [Piece], recuts: Recuts) -> Text {
  flawed
    .map(piece => if recuts.by_piece.get(piece) is some(recut) {
      "R{recut.roll + 1}"
    } else {
      "held"
    })
    .join(" ")
}

test "a piece is recut from its own roll while that lasts, and then from its shade" {
  expect sources([front(1), front(2)], [5000, 1400, 0]) == "R2 R2"
  expect sources([front(1), front(2)], [5000, 1399, 0]) == "R2 R1"
  expect sources([front(1), back(1)], [700, 500, 0]) == "R1 R2"
}

test "another shade is never used, however much of it there is" {
  expect sources([front(1), front(3)], [699, 699, 9000]) == "held R3"
  expect sources([front(3)], [9000, 9000, 0]) == "held"
}

test "a garment that can't be completed leaves its cloth for the next" {
  expect sources([front(1), back(1), front(2)], [0, 1199, 0]) == "held held R2"
}

// The same, when one piece has already been recut from the roll with this index.
fn sources_after(piece: Piece, roll: Size, flawed: [Piece], spare: [Millimeters; 3]) -> Text {
  job = job_of([1, 1, 2], 5, flawed, spare)
  cut = Map.of_pairs([(piece, Recut { roll, length: job.length_of(piece) })])
  rolls_of(flawed, choose_for_amend(job, cut))
}

test "a replacement that's already cut keeps its roll and its cloth" {
  expect sources_after(front(2), 0, [front(2)], [700, 9000, 0]) == "R1"
  expect sources_after(front(2), 1, [front(1), front(2)], [0, 1399, 0]) == "held R2"
  expect sources_after(front(2), 1, [front(1), front(2)], [0, 1400, 0]) == "R2 R2"
}

test "a garment that has a replacement needs cloth only for the rest" {
  expect sources_after(front(1), 1, [front(1), back(1)], [0, 1199, 0]) == "R2 held"
  expect sources_after(front(1), 1, [front(1), back(1)], [0, 1200, 0]) == "R2 R2"
}

// Print would take the lower garment's 3 mm from R1, and that steers the upper one's first part to
// R2. With all of R1 left, the first part goes there, and the last finds no roll.
test "a garment gets the rolls that print would use, if choosing from what's left fails" {
  job = awkward_job(lower: [4], upper: [0, 1, 2, 3], last_spare: 3)
  cut = Map.of_pairs([(Piece { stack: 0, layer: 0, part: 4 }, Recut { roll: 3, length: 3 })])
  upper = job.flawed_pieces(Garment { stack: 0, layer: 1 })
  expect rolls_of(upper, choose_for_amend(job, cut)) == "R2 R3 R1 R2"
}
