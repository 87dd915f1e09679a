// Decides which garments leave the bundles that they're already tied in.
import ./job { Garment }
import ./ticket { max_bundles }

// `bundle` is one less than the number on the tickets.
pub data Place { bundle: Size, is_held: Bool }

pub data OutOfNumbers {}

// Returns the bundles that still have a garment whose hold hasn't changed.
fn anchored_bundles(was: Map<Garment, Place>, holds: Map<Garment, Bool>) -> Set<Size> {
  var anchored = Set<Size>()
  for garment, place in was {
    if holds.get(garment) == place.is_held { anchored.add(place.bundle) }
  }

  anchored
}

fn open_bundle(edit next: Size) -> Size {
  if next >= max_bundles { fail OutOfNumbers {} }
  next += 1
  next - 1
}

// `holds` has each garment that needs a bundle, and says whether it's now held. New bundles are
// numbered in its order, from `first_free` up.
pub fn regroup(
  was: Map<Garment, Place>,
  holds: Map<Garment, Bool>,
  first_free: Size,
) -> Map<Garment, Place> {
  anchored = anchored_bundles(was, holds)
  var now = Map<Garment, Place>(), split_to = Map<Size, Size>(), next = first_free
  for garment, is_held in holds {
    bundle = match was.get(garment) {
      none => open_bundle(edit next)
      some(place) if place.is_held == is_held or not anchored.has(place.bundle) => place.bundle
      some(place) => {
        if not split_to.has(place.bundle) { split_to[place.bundle] = open_bundle(edit next) }
        split_to[place.bundle]
      }
    }

    now[garment] = Place { bundle, is_held }
  }

  now
}
