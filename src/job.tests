import ./samples { job_of }

// Returns the stack and the part of each piece that this flaw spoils, if it's in the lower layer.
fn spoiled_by(along: Span, across: Span) -> List<(Size, Size)> {
  var job = job_of([0, 0], 2)
  job.layers[0].flaws.push(Flaw { along, across })
  pieces = job.flawed_pieces(Garment { stack: 0, layer: 0 })
    + job.flawed_pieces(Garment { stack: 1, layer: 0 })
  pieces.map(piece => (piece.stack, piece.part))
}

test "a flaw spoils each piece that it touches, even at the edge" {
  expect spoiled_by((350, 350), (250, 250)) == [(0, 0)]
  expect spoiled_by((700, 800), (500, 550)) == [(0, 0)]
  expect spoiled_by((100, 110), (0, 1500)) == [(0, 0), (0, 1)]
  expect spoiled_by((0, 5000), (700, 701)) == [(0, 1), (1, 1)]
}

test "a flaw between the pieces spoils nothing" {
  expect spoiled_by((701, 999), (0, 1500)).is_empty()
  expect spoiled_by((0, 5000), (501, 599)).is_empty()
}
