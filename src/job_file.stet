// Reads a job from its JSON record.
import json { Json }
import ./job { BundleSize, Flaw, Job, Layer, Roll, Span, Stacks }
import ./ticket { LayerNumber, Name, max_layers }

type LayerCount = Int where 1 <= it <= max_layers

// Some layers in a row, spread from one roll.
data Spread { roll: Name, count: LayerCount }
data Sighting { layer: LayerNumber, along: Span, across: Span }

data Record {
  cut: Name,
  style: Name,
  bundle_size: BundleSize,
  rolls: List<Roll>,
  layers: List<Spread>,
  sizes: Stacks,
  flaws: List<Sighting> = [],
}

Record is Json

pub data Invalid { message: Text }

// A ticket names a roll by its id, so that has to be enough to find it.
pub spec fn have_own_ids(rolls: [Roll]) -> Bool {
  every i in 0..rolls.size {
    every j in 0..i { rolls[i].id != rolls[j].id }
  }
}

// The roll that this layer is from, counting from 0 at the table, or none above the top layer.
spec fn roll_at(spreads: [Spread], layer: Int) -> Name? {
  last = spreads.last() else return none
  earlier = spreads[..spreads.size - 1]
  if layer < layer_count(earlier) { return roll_at(earlier, layer) }
  if layer < layer_count(spreads) { last.roll } else { none }
}

spec fn layer_count(spreads: [Spread]) -> Int { spreads.sum(spread => spread.count) }

spec fn are_spread(layers: [Layer], spreads: [Spread], rolls: [Roll]) -> Bool {
  layers.size == layer_count(spreads) and every at, layer in layers {
    layer.roll < rolls.size and roll_at(spreads, at) == some(rolls[layer.roll].id)
  }
}

// Each flaw is in the layer that it was seen in, and there are no others.
spec fn have_flaws(layers: [Layer], sightings: [Sighting]) -> Bool {
  (every sighting in sightings { sighting.layer <= layers.size }) and every at, layer in layers {
    layer.flaws == sightings
      .filter(each => each.layer == at + 1)
      .map(each => Flaw { along: each.along, across: each.across })
  }
}

fn index_by_id(rolls: [Roll]) -> Map<Text, Size> {
  claim if succeeds {
    have_own_ids(rolls)
      and every id, index in result { index < rolls.size and rolls[index].id == id }
  }

  var indexes = Map<Text, Size>()
  for index, roll in rolls {
    invariant have_own_ids(rolls[..index]) and every at in 0..index { indexes.has(rolls[at].id) }

    if indexes.has(roll.id) { fail Invalid { message: "roll {roll.id} is listed twice" } }
    indexes[roll.id] = index
  }

  indexes
}

fn spread_layers(record: Record) -> List<Layer> {
  claim if succeeds {
    have_own_ids(record.rolls) and 1 <= result.size <= max_layers
  }

  claim if succeeds {
    are_spread(result, record.layers, record.rolls) and have_flaws(result, record.flaws)
  }

  rolls = index_by_id(record.rolls)
  var layers = List<Layer>()
  for done, spread in record.layers {
    invariant layers.size <= max_layers and are_spread(layers, record.layers[..done], record.rolls)
    invariant every layer in layers { layer.flaws.is_empty() }

    roll = rolls.get(spread.roll)
      else fail Invalid { message: "roll {spread.roll} has layers, but isn't in \"rolls\"" }
    if layers.size + spread.count > max_layers {
      fail Invalid { message: "there are more than {max_layers} layers" }
    }

    layers.grow_by(spread.count, Layer { roll })
  }

  if layers.is_empty() { fail Invalid { message: "there are no layers" } }
  for done, sighting in record.flaws {
    invariant are_spread(layers, record.layers, record.rolls)
    invariant have_flaws(layers, record.flaws[..done])

    edit layer = layers.get(sighting.layer - 1) else fail Invalid {
      message: "a flaw is in layer {sighting.layer}, but the top layer is {layers.size}",
    }

    layer.flaws.push(Flaw { along: sighting.along, across: sighting.across })
  }

  layers
}

spec fn Record.describes(self, job: Job) -> Bool {
  job.cut == @cut
    and job.style == @style
    and job.bundle_size == @bundle_size
    and job.rolls == @rolls
    and job.stacks == @sizes
    and are_spread(job.layers, @layers, @rolls)
    and have_flaws(job.layers, @flaws)
}

// These bytes are the JSON of a record of this job.
pub spec fn describes(source: [u8], job: Job) -> Bool {
  any record: Record {
    json.means_strictly(json.unmarked(source), record) and record.describes(job)
  }
}

fn as_job(record: Record) -> Job {
  claim if succeeds { record.describes(result) }

  Job {
    cut: record.cut,
    style: record.style,
    bundle_size: record.bundle_size,
    rolls: record.rolls,
    layers: spread_layers(record),
    stacks: record.sizes,
  }
}

pub fn read_job(source: [u8]) -> Job {
  claim if succeeds { have_own_ids(result.rolls) }
  claim if succeeds { describes(source, result) }

  // Reading is strict, so that a misspelled field can't be skipped without a word.
  record = json.decode_strict<Record>(source) catch e { fail Invalid { message: "{e}" } }
  as_job(record)
}
