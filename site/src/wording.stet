// Sightings and hints in words.
import ./garden { Day, Lettuce, fraction }
import ./puzzle { Puzzle }
import ./quarters { side }
import ./sighting { Sighting, Strip }

const witnesses: List<Text> = [
  "Robin", "Toad", "Owl", "Mole", "Wren", "Fox", "Bee", "Cat", "Newt", "Moth", "Hare", "Vole",
]

pub fn witness(index: Size) -> Text { witnesses[index] }

pub proof fn each_sighting_has_its_own_witness(puzzle: Puzzle) {
  claim puzzle.sightings.size <= witnesses.size
  claim every later in 0..puzzle.sightings.size {
    every earlier in 0..later { witness(earlier) != witness(later) }
  }
}

// Such as "Owl’s stripe".
pub fn name_of(sighting: Sighting, index: Size) -> Text {
  "{witness(index)}’s {sighting.shape().name}"
}

pub fn bounds(sighting: Sighting) -> Text { sighting.strips.map(bounds_of_strip).join(", ") }

fn bounds_of_strip(strip: Strip) -> Text {
  span = "{fraction(strip.low, side)} to {fraction(strip.high, side)}"
  match strip.measure {
    :eastward => "{span} east"
    :northward => "{span} north"
    :sum => "east + north from {span}"
    :difference => "east − north from {span}"
  }
}

// Such as ", as Robin and Toad saw", or nothing for a day when nobody saw the snail.
pub fn seen_by(sightings: [Sighting], day: Day) -> Text {
  var names = List<Text>()
  for index, sighting in sightings {
    if sighting.day == day { names.push(witness(index)) }
  }

  if names.is_empty() { "" } else { ", as {names.join(" and ")} saw" }
}

// Such as "Romaine, Iceberg or Lollo".
pub fn either(lettuces: [Lettuce]) -> Text {
  titles = lettuces.map(lettuce => Text(lettuce.title))
  if titles.size < 2 { return titles.join("") }
  "{titles[..titles.size - 1].join(", ")} or {titles[titles.size - 1]}"
}

test "a sighting's edges are given as exact fractions" {
  expect bounds(sighting.bed(3, 3, (5, 6), (0, 4))) == "5/8 to 3/4 east, 0 to 1/2 north"
  expect bounds(sighting.between(3, 3, :sum, 7, 9)) == "east + north from 7/8 to 9/8"
  expect bounds(sighting.between(3, 2, :difference, -1, 0)) == "east − north from −1/4 to 0"
}
