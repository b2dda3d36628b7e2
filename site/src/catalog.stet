// Every puzzle that the page offers: four lessons that were set by hand, and the numbered gardens.
import ./puzzle { Puzzle }
import ./setter { Level, set_puzzle }
import ./sighting { bed, between }

pub const gardens_per_level = 999

pub type Number = Int where 1 <= it <= gardens_per_level

pub table Lesson | title: Str {
  bed            | "One small bed"
  stripes        | "Two stripes"
  overlap        | "Over the line"
  band           | "On the slant"
}

pub type PuzzleId = lesson(Lesson) | garden(Level, Number)

// The puzzle's name in addresses and in storage, such as "week-12".
pub fn PuzzleId.slug(self) -> Text {
  match self {
    :lesson(lesson) => "lesson-{Int(lesson) + 1}"
    :garden(level, number) => "{level.name}-{number}"
  }
}

pub fn PuzzleId.address(self) -> Href { "?puzzle={@slug()}" }

pub fn PuzzleId.parse(slug: Str) -> PuzzleId? {
  (name, some(digits)) = slug.cut('-') else return none
  number = try Number.of(try digits.parse_digits(10))
  if name == "lesson" { return :lesson(try Lesson.all.get(number - 1)) }
  :garden(try Level.from_name(name), number)
}

// So no two puzzles share a link, or a saved diary.
pub proof fn a_slug_names_its_puzzle(id: PuzzleId) { claim PuzzleId.parse(id.slug()) == id }

pub fn PuzzleId.title(self) -> Text {
  match self {
    :lesson(lesson) => "Lesson {Int(lesson) + 1}: {lesson.title}"
    :garden(level, number) => "{level.title} no. {number}"
  }
}

// The lessons lead on to the first stroll.
pub fn Lesson.next(self) -> PuzzleId {
  if Lesson.all.get(Int(self) + 1) is some(next) { :lesson(next) } else { :garden(:stroll, 1) }
}

pub fn PuzzleId.puzzle(self) -> Puzzle {
  match self {
    :lesson(lesson) => lesson.puzzle() else panic("a lesson breaks the rules of a puzzle")
    :garden(level, number) => set_puzzle(level, number)
  }
}

fn Lesson.puzzle(self) -> Puzzle? {
  match self {
    :bed => Puzzle.checked([:iceberg, :romaine, :butterhead], [bed(3, 3, (5, 6), (3, 4))])
    :stripes => Puzzle.checked(
      [:lollo, :butterhead, :romaine],
      [between(3, 3, :eastward, 2, 3), between(3, 3, :northward, 4, 5)],
    )
    :overlap => Puzzle.checked(
      [:butterhead, :lollo, :iceberg, :butterhead, :romaine],
      [bed(3, 3, (5, 6), (4, 5)), bed(5, 3, (3, 5), (5, 7))],
    )
    :band => Puzzle.checked(
      [:iceberg, :butterhead, :lollo, :romaine, :butterhead],
      [bed(3, 3, (3, 4), (1, 2)), between(5, 2, :eastward, 2, 3), between(5, 3, :sum, 7, 8)],
    )
  }
}

pub table Lesson.advice(self) -> Str {
  :bed     => "The lit bed lies in one large quarter, and that quarter’s lettuce is day 3’s. Zoom into it: the quarter within it is day 2’s, and the one within that is day 1’s. Pick all three in the diary."
  :stripes => "One stripe only tells east from west, and the other north from south. Cross out the lettuces whose quarters miss Robin’s stripe. Then choose Toad’s, beside day 3, and do the same."
  :overlap => "Toad’s bed, on day 5, lies over the lines between quarters, so alone it could mean several things. Settle Robin’s days first. Quarters that your diary rules out turn to bare soil, until only one square is filled in."
  :band    => "A band runs on the slant, and any square that it cuts might hold the snail. Use the bed and the stripe first, and then see which of the squares that are left the band still touches."
}
