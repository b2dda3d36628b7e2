// What the player has earned in the gardens. It's saved apart from the notebook, because a tab that
// still runs the page from before there were stars drops all that it doesn't know of when it saves.
import json { Json }
import time { Date }
import ./catalog { PuzzleId }
import ./daily { garden_on, level_on, number_on }
import ./notebook { Notebook, Past, Written }

pub type Star = to_win | lost | won

// Changes are counted and not timed, since a device's clock can be put back.
type Turn = Int where it >= 1

// The maps go by a garden's slug, and `turns` has the latest change to each.
pub type Ledger {
  pub readonly stars: Map<Text, Star> = Map(),
  pub readonly turns: Map<Text, Turn> = Map(),
  pub readonly dates: Set<Int> = Set(),  // The day numbers of the dates that count toward a run.
}
  // Once a star is won or lost, it stays that way.
  claim every method {
    every slug, star in old @stars { star == :to_win or @stars.get(slug) == star }
  }
  // A date counts for good.
  claim every method {
    every date in old @dates { @dates.has(date) }
  }

pub Star is Json
pub Ledger is Json

pub fn Ledger.new() -> Ledger { Ledger {} }

// If a garden was played or solved without the ledger, there's no knowing what hints it had.
table star_for(recorded: Star?, past: Past) -> Star {
  some(:won)    | _                    => :won
  some(:to_win) | :unplayed or :played => :to_win
  none          | :unplayed            => :to_win
  _             | _                    => :lost
}

// A lesson has none.
pub fn Ledger.star_of(self, id: PuzzleId, past: Past) -> Star? {
  if id is :garden(_, _) { star_for(@stars.get(id.slug()), past) } else { none }
}

// It's 0 for a garden that hasn't been changed since there was a ledger.
pub fn Ledger.turn_of(self, id: PuzzleId) -> Int { @turns.get(id.slug()) else 0 }

fn Ledger.latest_turn(self) -> Int { @turns.values().max() else 0 }

pub fn Ledger.note_hint(edit self, id: PuzzleId) {
  claim @turns == old @turns and @dates == old @dates
  claim if id is :garden(_, _) { @stars.get(id.slug()) is some(:lost | :won) }
  claim every slug: Text { (@stars.get(slug) == :won) == (old @stars.get(slug) == :won) }
  claim every slug: Text {
    slug == id.slug() or @stars.get(slug) == old @stars.get(slug)
  }

  if id is :garden(_, _) and @stars.get(id.slug()) != :won { @stars[id.slug()] = :lost }
}

pub fn Ledger.note_write(edit self, id: PuzzleId, written: Written, today: Date) {
  spec was = old @star_of(id, written.past)
  claim @star_of(id, written.past)
    == if was == :to_win and written.outcome == :solving { some(:won) } else { was }
  claim every slug: Text {
    slug == id.slug() or @stars.get(slug) == old @stars.get(slug)
  }

  // A star comes just with a garden's first solve, and never after a hint or with an older diary.
  spec recorded = old @stars.get(id.slug())
  spec is_unaided = recorded == :to_win or (recorded is none and written.past == :unplayed)
  spec is_first_solve = written.outcome == :solving and written.past != :solved
  claim (@stars.get(id.slug()) == :won)
    == (recorded == :won or (id is :garden(_, _) and is_first_solve and is_unaided))

  // A change puts its garden ahead of every other, and nothing else moves one.
  spec is_change = id is :garden(_, _) and written.outcome != :unchanged
  claim every slug: Text {
    if is_change and slug == id.slug() {
      @turns.has(slug)
    } else {
      @turns.get(slug) == old @turns.get(slug)
    }
  }

  claim every _, turn in old @turns { turn < @turn_of(id) or not is_change }

  // Only today can come to count, and only by a change that solves today's garden.
  spec is_todays = id == :garden(level_on(today), number_on(today))
  claim every date: Int {
    @dates.has(date)
      == (old @dates.has(date)
        or (date == today.day_number() and is_todays and written.outcome == :solving))
  }

  star = @star_of(id, written.past) else return
  if written.outcome == :solving and id == garden_on(today).id() { @dates.add(today.day_number()) }
  if written.outcome != :unchanged { @turns[id.slug()] = @latest_turn() + 1 }
  @stars[id.slug()] = if star == :to_win and written.outcome == :solving { :won } else { star }
}

// A tab has made `late` of the ledger that it `saw`. This one has been saved since, with
// `notebook`.
pub fn Ledger.add_late(edit self, saw: Ledger, late: Ledger, notebook: Notebook) {
  // A late star or hint counts just where the star was still to win.
  claim every slug: Text {
    standing = star_for(old @stars.get(slug), notebook.past_by_slug(slug))
    @stars.get(slug) == match late.stars.get(slug) {
      some(star) => some(if standing == :to_win { star } else { standing })
      none => old @stars.get(slug)
    }
  }

  claim every date: Int {
    @dates.has(date) == (old @dates.has(date) or late.dates.has(date))
  }

  for slug, star in late.stars {
    standing = star_for(@stars.get(slug), notebook.past_by_slug(slug))
    @stars[slug] = if standing == :to_win { star } else { standing }
  }

  for date in late.dates { @dates.add(date) }
  @add_late_turns(saw, late)
}

// Both tabs have counted on from the last turn in `saw`, so their new turns overlap. The late tab
// looked at what was saved before each of its changes, so the other's came after them all, and move
// up to make room. If each took two turns after the 7th, the other's 8 and 9 become 10 and 11.
fn Ledger.add_late_turns(edit self, saw: Ledger, late: Ledger) {
  late_turns_taken = max(late.latest_turn() - saw.latest_turn(), 0)
  var turns = late.turns
  for slug, turn in @turns {
    is_unseen = saw.turns.get(slug) != turn
    if is_unseen { turns[slug] = turn + late_turns_taken }
  }

  @turns = turns
}
