test "every lesson keeps the rules of a puzzle" { expect each(Lesson.all).puzzle() is not none }

test "a puzzle is found again by its slug" (id: PuzzleId) { expect PuzzleId.parse(id.slug()) == id }

test "a slug that names no puzzle is refused" {
  slug = each(
    "",
    "week",
    "week-",
    "week-0",
    "week-1000",
    "week--1",
    "month-1",
    "lesson-5",
    "week-99999999999999999999",
  )
  expect PuzzleId.parse(slug) is none
}

test "each lesson leads to another puzzle" {
  expect Lesson.bed.next().title() == "Lesson 2: Two stripes"
  expect Lesson.band.next().title() == "Stroll no. 1"
}
