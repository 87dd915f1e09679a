// Jobs for the tests of several modules.
import ./job { BundleSize, Flaw, Job, Layer, Millimeters, Part, Piece, Roll, Stack }

// A front is 700 mm long, and a back 500 mm.
fn stack_at(size: Str, start: Size) -> Stack {
  Stack {
    size,
    parts: [
      Part { name: "FRONT", along: (start, start + 700), across: (0, 500) },
      Part { name: "BACK", along: (start, start + 500), across: (600, 1100) },
    ],
  }
}

// Two sizes with a front and a back each. Rolls R1 and R2 are in shade A, and R3 is in shade B.
// `layers` has the index of each layer's roll.
pub fn job_of(
  layers: [Size],
  bundle_size: BundleSize,
  flawed: [Piece] = [],
  spare: [Millimeters; 3] = [0, 0, 0],
) -> Job {
  stacks: List<Stack> = [stack_at("M", 0), stack_at("L", 1000)]
  var spread = layers.map(roll => Layer { roll })
  for piece in flawed {
    part = stacks[piece.stack].parts[piece.part]
    spread[piece.layer].flaws.push(Flaw { along: part.along, across: part.across })
  }

  Job {
    cut: "C1",
    style: "TEE",
    bundle_size,
    rolls: [
      Roll { id: "R1", shade: "A", spare: spare[0] },
      Roll { id: "R2", shade: "A", spare: spare[1] },
      Roll { id: "R3", shade: "B", spare: spare[2] },
    ],
    layers: spread,
    stacks,
  }
}

// The pieces of the first stack, with layers numbered as on tickets.
pub fn front(layer: Int) -> Piece { Piece { stack: 0, layer: layer - 1, part: 0 } }
pub fn back(layer: Int) -> Piece { Piece { stack: 0, layer: layer - 1, part: 1 } }

// Two garments from R1, with these flawed parts. The parts are 5, 7, 4, 4 and 3 mm long, and the
// rolls, all in one shade, have 7, 9, 7 and `last_spare` mm. Taking the first roll that will do
// finds cloth for the first four parts only if R1 has lost some.
pub fn awkward_job(lower: [Size], upper: [Size], last_spare: Millimeters) -> Job {
  var job = job_of([0, 0], 2, [], [7, 9, 7])
  job.rolls[2].shade = "A"
  job.rolls.push(Roll { id: "R4", shade: "A", spare: last_spare })
  lengths: List<Size> = [5, 7, 4, 4, 3]
  job.stacks[0].parts = List.filled_by(5, at => Part {
    name: "P{at}",
    along: (0, lengths[at]),
    across: (at * 10, at * 10 + 5),
  })

  for layer, parts in [lower, upper] {
    job.layers[layer].flaws = parts.map(at => Flaw { along: (0, 0), across: (at * 10, at * 10) })
  }

  job
}
