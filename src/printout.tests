import ./job { BundleSize, Layer, Roll, Stack }
import ./plan { make_plan }
import ./samples { front, job_of }
import ./ticket { Name }

type FewLayers = Int where 1 <= it <= 40
type FewStacks = List<Stack> where 1 <= it.size <= 4

test "a flawless single-roll job has the old printer's bytes" (
  cut: Name,
  style: Name,
  roll: Roll,
  layers: FewLayers,
  bundle_size: BundleSize,
  stacks: FewStacks,
) {
  job = Job {
    cut,
    style,
    bundle_size,
    rolls: [Roll { id: "UNUSED", shade: "Z" }, roll],
    layers: List.filled(layers, Layer { roll: 1 }),
    stacks,
  }

  expect compare(job, make_plan(job).lots) is none
}

test "a ticket that's changed, missing or extra is a difference" {
  job = job_of([0, 0, 0], 2)
  var lots = make_plan(job).lots
  expect compare(job, lots[..7]) is some(Difference { ticket: 8, new_text: "", .. })
  expect compare(job, lots + [lots[0]]) is some(Difference { ticket: 9, old_text: "", .. })

  lots[2].roll = 1
  expect compare(job, lots) is some(Difference { ticket: 3, .. })
}

test "the old printer isn't asked about two rolls" {
  job = job_of([0, 1], 2)
  expect compare(job, make_plan(job).lots) fails :several_rolls
}

test "the old printer isn't asked about flaws" {
  job = job_of([0, 0], 2, [front(1)])
  expect compare(job, make_plan(job).lots) fails :flaws
}
