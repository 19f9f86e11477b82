// Weekends, and sets of them.
import time { Date, DayNumber }

// A Saturday and the Sunday after it. Weekend 0 began on 3 January 1970, which is day 2.
pub type Weekend = Int where -102_790 <= it <= 418_984

// The days from `first` to `last`, including both.
pub data Days { first: DayNumber, last: DayNumber }

pub fn saturday(weekend: Weekend) -> DayNumber { 7 * weekend + 2 }

pub fn sunday(weekend: Weekend) -> DayNumber { saturday(weekend) + 1 }

pub fn saturday_date(weekend: Weekend) -> Date { Date.from_day_number(saturday(weekend)) }

pub fn sunday_date(weekend: Weekend) -> Date { Date.from_day_number(sunday(weekend)) }

pub fn Days.has(self, day: Int) -> Bool { @first <= day <= @last }

// The weekends from `start` up to `end`, which isn't one of them.
data Run { start: Int, end: Int }

// The runs are in order, and none is empty. An open-ended calendar has too many weekends to list.
pub type WeekendSet { runs: List<Run> }

// The weekends that have both of their days among `days`.
pub fn weekends_within(days: Days) -> WeekendSet {
  var set = WeekendSet { runs: [] }
  set.push((days.first - 2).ceil_div(7), (days.last - 3).floor_div(7) + 1)
  set
}

fn WeekendSet.push(edit self, start: Int, end: Int) {
  if start < end { @runs.push(Run { start, end }) }
}

// Leaves out each weekend that has either of its days among `days`.
pub fn WeekendSet.without(self, days: Days) -> WeekendSet {
  gap = Run { start: (days.first - 3).ceil_div(7), end: (days.last - 2).floor_div(7) + 1 }
  if days.last < days.first or gap.end <= gap.start { return self }
  var rest = WeekendSet { runs: [] }
  for run in @runs {
    rest.push(run.start, min(run.end, gap.start))
    rest.push(max(run.start, gap.end), run.end)
  }

  rest
}

pub fn WeekendSet.intersection(self, other: WeekendSet) -> WeekendSet {
  var both = WeekendSet { runs: [] }, at = 0, other_at = 0
  while @runs.get(at) is some(mine) and other.runs.get(other_at) is some(theirs) {
    both.push(max(mine.start, theirs.start), min(mine.end, theirs.end))
    if mine.end < theirs.end { at += 1 } else { other_at += 1 }
  }

  both
}

pub fn WeekendSet.has(self, weekend: Int) -> Bool {
  @runs.any(run => run.start <= weekend < run.end)
}

pub fn WeekendSet.is_empty(self) -> Bool { @runs.is_empty() }

pub fn WeekendSet.count(self) -> Int { @runs.sum(run => run.end - run.start) }

pub fn WeekendSet.first_where(self, is_wanted: fn(Weekend) -> Bool) -> Weekend? {
  for run in @runs {
    for weekend in run.start..run.end {
      if is_wanted(weekend) { return weekend }
    }
  }

  none
}
