// Each word is the garment in one layer. In `before` it's a bundle's number, with an h if it's
// held. In `after` it's w for whole or h for held. A garment that has nothing to ticket is a dash.
fn regrouped(before: Str, after: Str, highest: Size = 5) -> Text {
  var was = Map<Garment, Place>(), holds = Map<Garment, Bool>()
  for layer, word in before.words().list() {
    if word.trim_suffix("h").to_int() is some(number) {
      was[Garment { stack: 0, layer }] = Place { bundle: number - 1, is_held: word.ends_with("h") }
    }
  }

  for layer, word in after.words().list() {
    if word != "-" { holds[Garment { stack: 0, layer }] = word == "h" }
  }

  regroup(was, holds, highest)
    .map((_, place) => "{place.bundle + 1}{if place.is_held { "h" } else { "" }}")
    .join(" ")
}

test "garments whose hold changed move together, if their bundle would be mixed" {
  expect regrouped("1 1 1 1", "h w h h") == "6h 1 6h 6h"
  expect regrouped("1h 1h 1h", "w h w") == "6 1h 6"
}

test "a bundle that's wholly released or wholly held keeps its number" {
  expect regrouped("1h 1h 2 2 3", "w w h h w") == "1 1 2h 2h 3"
}

test "a garment with nothing to ticket doesn't make its bundle mixed" {
  expect regrouped("1h 1h", "w -") == "1"
  expect regrouped("1 1", "- h") == "1h"
}

test "new bundles are numbered by their lowest layer" {
  expect regrouped("2 1 - - 1 2 1 2", "w h w w w h h w") == "2 6h 7 8 1 9h 6h 2"
}

test "the last number can be used, but not passed" {
  expect regrouped("1 1 1", "h h w", 99_998) == "99999h 99999h 1"
  expect regrouped("99999", "h", 99_999) == "99999h"
  expect regrouped("1 1 -", "h w w", each(99_998, 99_999)) fails OutOfNumbers {}
}
