import ./samples { back, front, job_of }

// Returns the roll that each of the flawed pieces is recut from. The layers are from R2, R2 and R3.
fn sources(flawed: [Piece], spare: [Millimeters; 3]) -> Text {
  job = job_of([1, 1, 2], 5, flawed, spare)
  recuts = choose(job)
  flawed
    .map(piece => if recuts.by_piece.get(piece) is some(recut) {
      "R{recut.roll + 1}"
    } else {
      "held"
    })
    .join(" ")
}

test "a piece is recut from its own roll while that lasts, and then from its shade" {
  expect sources([front(1), front(2)], [5000, 1400, 0]) == "R2 R2"
  expect sources([front(1), front(2)], [5000, 1399, 0]) == "R2 R1"
  expect sources([front(1), back(1)], [700, 500, 0]) == "R1 R2"
}

test "another shade is never used, however much of it there is" {
  expect sources([front(1), front(3)], [699, 699, 9000]) == "held R3"
  expect sources([front(3)], [9000, 9000, 0]) == "held"
}

test "a garment that can't be completed leaves its cloth for the next" {
  expect sources([front(1), back(1), front(2)], [0, 1199, 0]) == "held held R2"
}
