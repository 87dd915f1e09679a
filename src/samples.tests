// Jobs for the tests of several modules.
import ./job { BundleSize, Job, Layer, Part, Roll, Stack }

// Two sizes with a front and a back each. Rolls R1 and R2 are in shade A, and R3 is in shade B.
// `layers` has the index of each layer's roll.
pub fn job_of(layers: [Size], bundle_size: BundleSize) -> Job {
  parts: List<Part> = [Part { name: "FRONT" }, Part { name: "BACK" }]
  Job {
    cut: "C1",
    style: "TEE",
    bundle_size,
    rolls: [
      Roll { id: "R1", shade: "A" },
      Roll { id: "R2", shade: "A" },
      Roll { id: "R3", shade: "B" },
    ],
    layers: layers.map(roll => Layer { roll }),
    stacks: [Stack { size: "M", parts }, Stack { size: "L", parts }],
  }
}
