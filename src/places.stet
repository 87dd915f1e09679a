// Decides which garments leave the bundles that they're already tied in.
import ./job { Garment }
import ./ticket { max_bundles }

// `bundle` is one less than the number on the tickets.
pub data Place { bundle: Size, is_held: Bool }

pub data OutOfNumbers {}

// Some garment that was in this bundle still needs one, and its hold hasn't changed.
pub spec fn is_anchored(was: Map<Garment, Place>, holds: Map<Garment, Bool>, bundle: Int) -> Bool {
  any garment, place in was {
    place.bundle == bundle and holds.get(garment) == place.is_held
  }
}

// A garment leaves its bundle just when its hold has changed and another's there hasn't. It then
// goes to a new bundle, as does a garment that had none.
pub spec fn move_only_to_unmix(
  was: Map<Garment, Place>,
  holds: Map<Garment, Bool>,
  first_free: Int,
  now: Map<Garment, Place>,
) -> Bool {
  every garment, place in now {
    holds.get(garment) == place.is_held
      and place.bundle < max_bundles
      and if was.get(garment) is some(earlier)
          and (earlier.is_held == place.is_held or not is_anchored(was, holds, earlier.bundle)) {
            place.bundle == earlier.bundle
          } else {
            place.bundle >= first_free
          }
  }
}

pub spec fn share_a_bundle(placed: Map<Garment, Place>, a: Garment, b: Garment) -> Bool {
  placed.has(a) and placed.has(b) and placed[a].bundle == placed[b].bundle
}

// Bundles are only ever split.
pub spec fn join_none(was: Map<Garment, Place>, now: Map<Garment, Place>) -> Bool {
  every a: Garment {
    every b: Garment {
      if share_a_bundle(now, a, b) { a == b or share_a_bundle(was, a, b) }
    }
  }
}

fn anchored_bundles(was: Map<Garment, Place>, holds: Map<Garment, Bool>) -> Set<Size> {
  claim every bundle: Size { result.has(bundle) == is_anchored(was, holds, bundle) }

  var anchored = Set<Size>()
  for garment, place in was {
    if holds.get(garment) == place.is_held { anchored.add(place.bundle) }
  }

  anchored
}

fn open_bundle(edit next: Size) -> Size {
  if next >= max_bundles { fail OutOfNumbers {} }
  next += 1
  next - 1
}

// `holds` has each garment that needs a bundle, and says whether it's now held. New bundles are
// numbered in its order, from `first_free` up.
pub fn regroup(
  was: Map<Garment, Place>,
  holds: Map<Garment, Bool>,
  first_free: Size,
) -> Map<Garment, Place> {
  proved require every _, place in was { place.bundle < first_free and place.bundle < max_bundles }
  claim if succeeds {
    every garment: Garment { result.has(garment) == holds.has(garment) }
  }

  claim if succeeds {
    move_only_to_unmix(was, holds, first_free, result) and join_none(was, result)
  }

  anchored = anchored_bundles(was, holds)
  var now = Map<Garment, Place>(), split_to = Map<Size, Size>(), next = first_free
  for garment, is_held in holds {
    invariant first_free <= next and every _, place in now { place.bundle < next }
    invariant every other: Garment {
      now.has(other) == (holds.has(other) and not _rest.has(other))
    }

    invariant move_only_to_unmix(was, holds, first_free, now) and join_none(was, now)

    // A bundle that was split off has garments from that one bundle alone.
    invariant every from, to in split_to {
      first_free <= to < next
        and to < max_bundles
        and (every other, place in now {
          place.bundle != to or (was.has(other) and was[other].bundle == from)
        })
        and (every other_from, other_to in split_to { other_to != to or other_from == from })
    }

    bundle = match was.get(garment) {
      none => open_bundle(edit next)
      some(place) if place.is_held == is_held or not anchored.has(place.bundle) => place.bundle
      some(place) => {
        if not split_to.has(place.bundle) { split_to[place.bundle] = open_bundle(edit next) }
        split_to[place.bundle]
      }
    }

    now[garment] = Place { bundle, is_held }
  }

  now
}
