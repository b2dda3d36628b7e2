// The player's grid of days against lettuces.
import json { Json }
import ./deduce { Options }
import ./garden { Day, Lettuce, Point, later_days_leave_no_trace, place_after, resting_place }

// A pick leaves the day's other crosses as they are, so it can be tried and taken back.
pub data Entry { crossed: List<Lettuce> = [], picked: Lettuce? = none }

// It has an entry for each day, with day 1 first.
pub data Diary { entries: List<Entry> }

pub Entry is Json
pub Diary is Json

pub fn Entry.allows(self, lettuce: Lettuce) -> Bool {
  claim result == (@picked == lettuce or (@picked is none and not @crossed.has(lettuce)))

  if @picked is some(picked) { lettuce == picked } else { not @crossed.has(lettuce) }
}

pub spec fn Entry.leaves_only(self, only: Lettuce) -> Bool {
  every lettuce: Lettuce { @allows(lettuce) == (lettuce == only) }
}

pub fn Entry.open(self) -> List<Lettuce> {
  claim every lettuce: Lettuce { result.has(lettuce) == @allows(lettuce) }

  Lettuce.all.filter(lettuce => @allows(lettuce))
}

// The day's lettuce, if it has been picked or is the only one that isn't crossed out.
pub fn Entry.settled(self) -> Lettuce? {
  claim every lettuce: Lettuce { (result == lettuce) == @leaves_only(lettuce) }

  open = @open()
  if open.size == 1 { open[0] } else { none }
}

pub fn Entry.pick(edit self, lettuce: Lettuce) {
  claim @leaves_only(lettuce)
  claim every other: Lettuce {
    @crossed.has(other) == (other != lettuce and old @crossed.has(other))
  }

  @picked = lettuce
  @crossed.retain(other => other != lettuce)
}

pub fn Entry.cross_out(edit self, lettuce: Lettuce) {
  claim not @allows(lettuce)
  claim @picked == if old @picked == lettuce { none } else { old @picked }
  claim every other: Lettuce {
    @crossed.has(other) == (other == lettuce or old @crossed.has(other))
  }

  if @picked == lettuce { @picked = none }
  if not @crossed.has(lettuce) { @crossed.push(lettuce) }
}

pub fn Entry.toggle_pick(edit self, lettuce: Lettuce) {
  if @picked == lettuce { @picked = none } else { @pick(lettuce) }
}

pub fn Entry.toggle_cross(edit self, lettuce: Lettuce) {
  if @crossed.has(lettuce) {
    @crossed.retain(other => other != lettuce)
  } else {
    @cross_out(lettuce)
  }
}

pub fn Diary.blank(days: Size) -> Diary { Diary { entries: List.filled(days, Entry {}) } }

// This diary is the one that's saved, and `edited` is what a tab has made of the one that it `saw`.
// The tab is behind if it has missed another's save.
pub fn Diary.with_edits(self, saw: Diary, edited: Diary) -> Diary {
  require saw.entries.size == @entries.size and edited.entries.size == @entries.size
  claim result.entries.size == @entries.size

  // Nobody's marks are written over unseen.
  claim every i, entry in @entries {
    if entry != saw.entries[i] { result.entries[i] == entry }
  }

  // Every other day is as the tab has it.
  claim every i, entry in @entries {
    if entry == saw.entries[i] { result.entries[i] == edited.entries[i] }
  }

  var merged = self
  for i, entry in @entries {
    if entry == saw.entries[i] { merged.entries[i] = edited.entries[i] }
  }

  merged
}

pub fn Diary.options(self) -> Options {
  claim result.size == @entries.size
  claim every i in 0..result.size {
    every lettuce: Lettuce { result[i].has(lettuce) == @entries[i].allows(lettuce) }
  }

  @entries.map(entry => entry.open())
}

// The trail from day 1, as far as it's settled without a gap.
pub fn Diary.trail(self) -> List<Lettuce> {
  claim result.size <= @entries.size
  claim every i in 0..result.size { @entries[i].settled() == result[i] }
  claim result.size == @entries.size or @entries[result.size].settled() is none

  var trail = List<Lettuce>()
  for entry in @entries { trail.push(entry.settled() else break) }
  trail
}

// Where the diary puts the snail at the end of a day, once every day up to that one is settled.
pub fn Diary.place_on(self, day: Day) -> Point? {
  require day <= @entries.size
  claim (result is not none) == every i in 0..day { @entries[i].settled() is not none }
  claim every trail: List<Lettuce> {
    if day <= trail.size and every i in 0..day { @entries[i].leaves_only(trail[i]) } {
      result == place_after(trail, day)
    }
  }

  settled = @trail()
  if settled.size < day { return none }
  prove every trail: List<Lettuce> {
    if day <= trail.size and every i in 0..day { @entries[i].leaves_only(trail[i]) } {
      place_after(settled, day) == place_after(trail, day)
    }
  } by {
    later_days_leave_no_trace(settled, trail, day)
  }

  resting_place(settled, day)
}

pub fn Diary.has_a_mark(self) -> Bool {
  claim result == any entry in @entries { entry.picked is not none or not entry.crossed.is_empty() }

  @entries.any(entry => entry != Entry {})
}

pub fn Diary.settled_days(self) -> Int { @entries.count(entry => entry.settled() is not none) }
