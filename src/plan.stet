// Works out the tickets that `print` gives a job.
import ./bundles { Bundle }
import ./job { Job, Piece }
import ./lot { Lot, once_if, times_listed }
import ./old_bytes { whole_lot, whole_lots, whole_lots_of_bundle }
import ./recuts { Recuts, is_supplied }

pub data Plan { recuts: Recuts, bundles: List<Bundle>, lots: List<Lot> }

// A replacement is a single piece, from the roll that was chosen for it. Any other lot has only
// usable pieces, all from the roll that it names, and is held just when its bundle is.
pub spec fn belongs_in(job: Job, chosen: Recuts, bundle: Bundle, lot: Lot) -> Bool {
  lot.stack == bundle.stack
    and bundle.from <= lot.from < lot.to <= bundle.to
    and job.has_piece(lot.first_piece())
    and (lot.kind is :held) == bundle.is_held
    and lot.kind is not :held_replacement
    and lot.remark is none
    and if lot.kind is :replacement {
      lot.to == lot.from + 1
        and job.is_spoiled(lot.first_piece())
        and chosen.by_piece.get(lot.first_piece()) is some(recut)
        and recut.roll == lot.roll
    } else {
      every layer in lot.from..lot.to {
        job.is_usable(Piece { stack: lot.stack, layer, part: lot.part })
          and job.layers[layer].roll == lot.roll
      }
    }
}

// A ticket lists its layers as one range, so a flawed piece splits it in two. Its replacement
// comes between them, which is where it goes in the bundle.
fn lots_of_part(job: Job, chosen: Recuts, bundle: Bundle, index: Size, part: Size) -> List<Lot> {
  proved require chosen.is_from_scratch(job) and bundle.is_sound(job, chosen.incomplete)
  proved require part < job.stacks[bundle.stack].parts.size
  claim every lot in result { lot.bundle == index and belongs_in(job, chosen, bundle, lot) }
  claim every piece: Piece {
    times_listed(result, piece) == once_if(
      bundle.has(piece.garment()) and piece.part == part and is_supplied(job, chosen, piece)
    )
  }

  claim if job.is_flawless() { result == [whole_lot(job, bundle, index, part)] }

  whole = Lot {
    kind: if bundle.is_held { :held } else { :to_sew },
    bundle: index,
    stack: bundle.stack,
    part,
    from: bundle.from,
    to: bundle.to,
    roll: job.layers[bundle.from].roll,
  }

  var lots = List<Lot>(), from = bundle.from
  for layer in bundle.from..bundle.to {
    invariant bundle.from <= from <= layer
    invariant every below in from..layer {
      job.is_usable(Piece { stack: bundle.stack, layer: below, part })
    }

    invariant every other: Piece {
      is_done = bundle.has(other.garment()) and other.part == part and other.layer < from
      times_listed(lots, other) == once_if(is_done and is_supplied(job, chosen, other))
    }

    piece = Piece { stack: bundle.stack, layer, part }
    if not job.is_flawed(piece) { continue }
    if from < layer { lots.push(Lot { ..whole, from, to: layer }) }
    from = layer + 1
    if chosen.by_piece.get(piece) is some(recut) {
      lots.push(Lot { ..whole, kind: :replacement, from: layer, to: layer + 1, roll: recut.roll })
    }
  }

  if from < bundle.to { lots.push(Lot { ..whole, from }) }
  lots
}

fn lots_of_bundle(job: Job, chosen: Recuts, bundle: Bundle, index: Size) -> List<Lot> {
  proved require chosen.is_from_scratch(job) and bundle.is_sound(job, chosen.incomplete)
  claim every lot in result { lot.bundle == index and belongs_in(job, chosen, bundle, lot) }
  claim every piece: Piece {
    times_listed(result, piece)
      == once_if(bundle.has(piece.garment()) and is_supplied(job, chosen, piece))
  }

  claim if job.is_flawless() { result == whole_lots_of_bundle(job, bundle, index) }

  var lots = List<Lot>()
  for part in 0..job.stacks[bundle.stack].parts.size {
    invariant every piece: Piece {
      is_done = bundle.has(piece.garment()) and piece.part < part
      times_listed(lots, piece) == once_if(is_done and is_supplied(job, chosen, piece))
    }

    lots.append(lots_of_part(job, chosen, bundle, index, part))
  }

  lots
}

pub fn make_plan(job: Job) -> Plan {
  claim never panics
  claim terminates
  claim every lot in result.lots { lot.is_printable(job) }
  claim identical(result.recuts, recuts.choose_for_print(job))
    and result.recuts.is_from_scratch(job)
  claim result.bundles == bundles.divide(job, result.recuts.incomplete)
  claim bundles.are_in_order(result.bundles)
  claim every bundle in result.bundles { bundle.is_sound(job, result.recuts.incomplete) }
  claim every lot in result.lots {
    lot.bundle < result.bundles.size
      and belongs_in(job, result.recuts, result.bundles[lot.bundle], lot)
  }

  // Every usable piece and every replacement is in exactly one lot, and nothing else is in any.
  claim every piece: Piece {
    times_listed(result.lots, piece) == once_if(is_supplied(job, result.recuts, piece))
  }

  claim if job.is_flawless() { result.lots == whole_lots(job, result.bundles) }

  chosen = recuts.choose_for_print(job)
  divided = bundles.divide(job, chosen.incomplete)
  var lots = List<Lot>()
  for index, bundle in divided {
    invariant if job.is_flawless() { lots == whole_lots(job, divided[..index]) }
    invariant every lot in lots {
      lot.bundle < index and belongs_in(job, chosen, divided[lot.bundle], lot)
    }

    invariant every piece: Piece {
      times_bundled = divided[..index].count(each => each.has(piece.garment()))
      times_listed(lots, piece) == if is_supplied(job, chosen, piece) { times_bundled } else { 0 }
    }

    lots.append(lots_of_bundle(job, chosen, bundle, index))
  }

  Plan { recuts: chosen, bundles: divided, lots }
}
