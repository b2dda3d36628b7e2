// Sightings and hints in words.
import ./garden { Day, Lettuce, Point, fraction, spells }
import ./puzzle { Puzzle }
import ./quarters { side }
import ./sighting { Measure, Sighting, Strip }

const witnesses: List<Text> = [
  "Robin", "Toad", "Owl", "Mole", "Wren", "Fox", "Bee", "Cat", "Newt", "Moth", "Hare", "Vole",
]

pub fn witness(index: Size) -> Text { witnesses[index] }

pub proof fn each_sighting_has_its_own_witness(puzzle: Puzzle) {
  claim puzzle.sightings.size <= witnesses.size
  claim every later in 0..puzzle.sightings.size {
    every earlier in 0..later { witness(earlier) != witness(later) }
  }
}

// Such as "Owl’s stripe".
pub fn name_of(sighting: Sighting, index: Size) -> Text {
  "{witness(index)}’s {sighting.shape().name}"
}

pub fn bounds(sighting: Sighting) -> Text { sighting.strips.map(bounds_of_strip).join(", ") }

fn bounds_of_strip(strip: Strip) -> Text {
  match strip.measure {
    :eastward | :northward => "{span(strip)} {words_for(strip.measure)}"
    :sum | :difference => "{words_for(strip.measure)} from {span(strip)}"
  }
}

// Such as "east − north is −7/80, not 0 to 1/4".
pub fn miss(strip: Strip, place: Point) -> Text {
  "{words_for(strip.measure)} is {measured(strip.measure, place)}, not {span(strip)}"
}

fn measured(measure: Measure, place: Point) -> Text {
  claim if measure == :sum { spells(result, place.x + place.y, place.scale) }
  claim if measure == :difference { spells(result, place.x - place.y, place.scale) }

  fraction(measure.at(place.x, place.y), place.scale)
}

fn span(strip: Strip) -> Text {
  "{fraction(strip.low, side)} to {fraction(strip.high, side)}"
}

table words_for(measure: Measure) -> Str {
  :eastward   => "east"
  :northward  => "north"
  :sum        => "east + north"
  :difference => "east − north"
}

// Such as ", as Robin and Toad saw", or nothing for a day when nobody saw the snail.
pub fn seen_by(sightings: [Sighting], day: Day) -> Text {
  var names = List<Text>()
  for index, sighting in sightings {
    if sighting.day == day { names.push(witness(index)) }
  }

  if names.is_empty() { "" } else { ", as {names.join(" and ")} saw" }
}

// Such as "Romaine, Iceberg or Lollo".
pub fn either(lettuces: [Lettuce]) -> Text {
  titles = lettuces.map(lettuce => Text(lettuce.title))
  if titles.size < 2 { return titles.join("") }
  "{titles[..titles.size - 1].join(", ")} or {titles[titles.size - 1]}"
}

test "a sighting's edges are given as exact fractions" {
  expect bounds(sighting.bed(3, 3, (5, 6), (0, 4))) == "5/8 to 3/4 east, 0 to 1/2 north"
  expect bounds(sighting.between(3, 3, :sum, 7, 9)) == "east + north from 7/8 to 9/8"
  expect bounds(sighting.between(3, 2, :difference, -1, 0)) == "east − north from −1/4 to 0"
}
