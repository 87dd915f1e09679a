// Reads a job from its JSON record.
import json { Json }
import ./job { BundleSize, Flaw, Job, Layer, Roll, Span, Stacks }
import ./ticket { LayerNumber, Name, max_layers }

type LayerCount = Int where 1 <= it <= max_layers

// Some layers in a row, spread from one roll.
data Spread { roll: Name, count: LayerCount }
data Sighting { layer: LayerNumber, along: Span, across: Span }

data Record {
  cut: Name,
  style: Name,
  bundle_size: BundleSize,
  rolls: List<Roll>,
  layers: List<Spread>,
  sizes: Stacks,
  flaws: List<Sighting> = [],
}

Record is Json

pub data Invalid { message: Text }

fn index_by_id(rolls: [Roll]) -> Map<Text, Size> {
  var indexes = Map<Text, Size>()
  for index, roll in rolls {
    if indexes.has(roll.id) { fail Invalid { message: "roll {roll.id} is listed twice" } }
    indexes[roll.id] = index
  }

  indexes
}

fn spread_layers(record: Record) -> List<Layer> {
  rolls = index_by_id(record.rolls)
  var layers = List<Layer>()
  for spread in record.layers {
    roll = rolls.get(spread.roll)
      else fail Invalid { message: "roll {spread.roll} has layers, but isn't in \"rolls\"" }
    if layers.size + spread.count > max_layers {
      fail Invalid { message: "there are more than {max_layers} layers" }
    }

    layers.grow_by(spread.count, Layer { roll })
  }

  if layers.is_empty() { fail Invalid { message: "there are no layers" } }
  for sighting in record.flaws {
    edit layer = layers.get(sighting.layer - 1) else fail Invalid {
      message: "a flaw is in layer {sighting.layer}, but the top layer is {layers.size}",
    }

    layer.flaws.push(Flaw { along: sighting.along, across: sighting.across })
  }

  layers
}

pub fn read_job(source: [u8]) -> Job {
  // Reading is strict, so that a misspelled field can't be skipped without a word.
  record = json.decode_strict<Record>(source) catch e { fail Invalid { message: "{e}" } }
  Job {
    cut: record.cut,
    style: record.style,
    bundle_size: record.bundle_size,
    rolls: record.rolls,
    layers: spread_layers(record),
    stacks: record.sizes,
  }
}
