// The jobs that tests use. `job_of` makes one by hand, and a test that takes a `Sketch` is given
// generated ones.
import random
import ./job { BundleSize, Flaw, Job, Layer, Millimeters, Part, Piece, Roll, Stack }

// A front is 700 mm long, and a back 500 mm.
fn stack_at(size: Str, start: Size) -> Stack {
  Stack {
    size,
    parts: [
      Part { name: "FRONT", along: (start, start + 700), across: (0, 500) },
      Part { name: "BACK", along: (start, start + 500), across: (600, 1100) },
    ],
  }
}

// The marker has the sizes M and L, or just M if `sizes` is 1. Each has a front and a back. R1 and
// R2 are in shade A, and R3 is in shade B. `layers` has the index of each layer's roll.
pub fn job_of(
  layers: [Size],
  bundle_size: BundleSize,
  flawed: [Piece] = [],
  spare: [Millimeters; 3] = [0, 0, 0],
  sizes: Size = 2,
) -> Job {
  stacks: List<Stack> = [stack_at("M", 0), stack_at("L", 1000)]
  var job = Job {
    cut: "C1",
    style: "TEE",
    bundle_size,
    rolls: [
      Roll { id: "R1", shade: "A", spare: spare[0] },
      Roll { id: "R2", shade: "A", spare: spare[1] },
      Roll { id: "R3", shade: "B", spare: spare[2] },
    ],
    layers: layers.map(roll => Layer { roll }),
    stacks: stacks[..sizes],
  }

  add_flaws(edit job, flawed)
  job
}

pub fn add_flaws(edit job: Job, flawed: [Piece]) {
  for piece in flawed {
    part = job.stacks[piece.stack].parts[piece.part]
    job.layers[piece.layer].flaws.push(Flaw { along: part.along, across: part.across })
  }
}

// These give `job_of` so many layers from one roll.
pub fn from_r1(count: Size) -> List<Size> { List.filled(count, 0) }
pub fn from_r3(count: Size) -> List<Size> { List.filled(count, 2) }

// The pieces of the first stack, with layers numbered as on tickets.
pub fn front(layer: Int) -> Piece { Piece { stack: 0, layer: layer - 1, part: 0 } }
pub fn back(layer: Int) -> Piece { Piece { stack: 0, layer: layer - 1, part: 1 } }

// This lies beside all the parts.
pub const stray_flaw = Flaw { along: (100, 110), across: (1200, 1210) }

// Without backs, a bundle has just one ticket.
pub fn fronts_only(take job: Job) -> Job {
  for edit stack in job.stacks { stack.parts.truncate(1) }
  job
}

// Two garments from R1, with these flawed parts. The parts are 5, 7, 4, 4 and 3 mm long, and the
// rolls, all in one shade, have 7, 9, 7 and `last_spare` mm. Taking the first roll that will do
// finds cloth for the first four parts only if R1 has lost some.
pub fn awkward_job(lower: [Size], upper: [Size], last_spare: Millimeters) -> Job {
  var job = job_of([0, 0], 2, [], [7, 9, 7])
  job.rolls[2].shade = "A"
  job.rolls.push(Roll { id: "R4", shade: "A", spare: last_spare })
  lengths: List<Size> = [5, 7, 4, 4, 3]
  job.stacks[0].parts = List.filled_by(5, at => Part {
    name: "P{at}",
    along: (0, lengths[at]),
    across: (at * 10, at * 10 + 5),
  })

  for layer, parts in [lower, upper] {
    job.layers[layer].flaws = parts.map(at => Flaw { along: (0, 0), across: (at * 10, at * 10) })
  }

  job
}

// The table is a small grid, so that flaws meet the edges of parts and spare cloth often runs out.
type Start = Int where 0 <= it <= 4
type Extent = Int where 0 <= it <= 2
type RollIndex = Int where 0 <= it <= 3
type SmallBundle = Int where 1 <= it <= 4
type Spare = Int where 0 <= it <= 7

data Patch { along: Start, length: Extent, across: Start, width: Extent }
type FewFlaws = List<Patch> where it.size <= 2
type FewParts = List<Patch> where 1 <= it.size <= 3
type FewStacks = List<FewParts> where 1 <= it.size <= 3
type FewLayers = List<(RollIndex, FewFlaws)> where 1 <= it.size <= 8

pub data Sketch {
  bundle_size: SmallBundle,
  spare: [Spare; 4],
  layers: FewLayers,
  stacks: FewStacks,
}

// Three rolls are in shade A, and the second roll is in shade a, which is another one.
pub fn Sketch.job(self) -> Job {
  Job {
    cut: "C1",
    style: "TEE",
    bundle_size: @bundle_size,
    rolls: List.filled_by(4, at => Roll {
      id: "R{at}",
      shade: if at == 1 { "a" } else { "A" },
      spare: @spare[at],
    }),
    layers: @layers.map(((roll, flaws)) => Layer { roll, flaws: flaws.map(patch => patch.flaw()) }),
    stacks: List.filled_by(@stacks.size, stack => Stack {
      size: "S{stack}",
      parts: List.filled_by(
        @stacks[stack].size,
        part => @stacks[stack][part].part("P{stack}{part}"),
      ),
    }),
  }
}

// Parts then often share a name, both within a stack and across stacks.
pub fn name_parts_alike(edit job: Job, edit rng: random.Rng) {
  for edit stack in job.stacks {
    for edit part in stack.parts { part.name = ["CUFF", "cuff", "CUFF 2"][rng.below(3)] }
  }
}

fn Patch.flaw(self) -> Flaw {
  Flaw { along: (@along, @along + @length), across: (@across, @across + @width) }
}

fn Patch.part(self, name: Str) -> Part {
  Part { name, along: (@along, @along + @length + 1), across: (@across, @across + @width + 1) }
}
