// Sets every numbered garden. Saved diaries and shared links name a garden by its number, so each
// number has to keep its puzzle. A garden that can't be set makes this panic.
import codec
import parallel
import sha256
import ../site/src/catalog { PuzzleId, gardens_per_level }
import ../site/src/deduce { deduce }
import ../site/src/puzzle { Puzzle }
import ../site/src/setter { Level }

const gardens_per_pin = 111

// Each pin is the fingerprint of a run of gardens, as they were first published. If one no longer
// matches, mend the setter and leave the pin.
table pins(level: Level) -> Str {
  :stroll    => "dc1f1125 b0f3ad3b ae562da2 b596e9d5 abde2b87 729888df 5b3b5ee6 05f23de8 965fe8e1"
  :week      => "9b8906a8 814e8b10 9df28639 28bf020d bfaf94a7 e42bbb1c 373f4ce7 3df38dce e521c8b7"
  :ramble    => "f59951e9 bfeda25e 81405dac b1334469 cd2a0d81 8312c15f fe3bbf47 ae227564 e7c3f2d8"
  :fortnight => "50f3f862 b46038dc d26f6005 45503c7c 7bb8349f 5114e09a 1004723e e4834e35 e8d77868"
}

fn fingerprint(puzzles: [Puzzle]) -> Text {
  var text = ""
  for puzzle in puzzles {
    for lettuce in puzzle.answer { text.add("{lettuce.name} ") }
    for sighting in puzzle.sightings {
      text.add("| {sighting.day} {sighting.depth} ")
      for strip in sighting.strips { text.add("{strip.measure.name} {strip.low} {strip.high} ") }
    }

    text.add("\n")
  }

  codec.hex(sha256.sha256(text)[..4])
}

// Whether reading one sighting at a time would still settle every day, with one of them left out.
fn has_a_spare(puzzle: Puzzle) -> Bool {
  any i in 0..puzzle.sightings.size {
    others = puzzle.sightings[..i] + puzzle.sightings[i + 1..]
    deduce(others, puzzle.days()).all(open => open.size == 1)
  }
}

fn faults_of(level: Level) -> List<Text> {
  puzzles = parallel.filled_by(gardens_per_level, i => PuzzleId.garden(level, i + 1).puzzle())

  var faults = List<Text>()
  for i, puzzle in puzzles {
    if has_a_spare(puzzle) {
      faults.push("{level.title} no. {i + 1} has a spare sighting.")
    }
  }

  found = puzzles.chunks(gardens_per_pin).map(fingerprint).join(" ")
  if found != pins(level) {
    faults.push("{level.title} has changed.\n  pinned: {pins(level)}\n  found:  {found}")
  }

  faults
}

fn main() -> u8 {
  faults = Level.all.flat_map(faults_of)
  for fault in faults { Console.print(fault) }
  if faults.is_empty() { 0 } else { 1 }
}
