// Weekends, and sets of them.
import time { Date, DayNumber }

// The first and last weekends that have dates, in the years 0 and 9999.
pub const first_weekend = -102_790
pub const last_weekend = 418_984

// A Saturday and the Sunday after it. Weekend 0 began on 3 January 1970, which is day 2.
pub type Weekend = Int where first_weekend <= it <= last_weekend

// The days from `first` to `last`, including both.
pub data Days { first: DayNumber, last: DayNumber }

pub fn saturday(weekend: Weekend) -> DayNumber { 7 * weekend + 2 }

pub fn sunday(weekend: Weekend) -> DayNumber { saturday(weekend) + 1 }

pub fn saturday_date(weekend: Weekend) -> Date { Date.from_day_number(saturday(weekend)) }

pub fn sunday_date(weekend: Weekend) -> Date { Date.from_day_number(sunday(weekend)) }

// Returns none for a weekday.
pub fn weekend_of(date: Date) -> Weekend? {
  since_saturday = date.day_number() - 2
  if since_saturday.floor_mod(7) <= 1 { Weekend.of(since_saturday.floor_div(7)) } else { none }
}

pub fn Days.has(self, day: Int) -> Bool { @first <= day <= @last }

pub spec fn Days.has_all_of(self, weekend: Weekend) -> Bool {
  @first <= saturday(weekend) and sunday(weekend) <= @last
}

pub spec fn Days.has_part_of(self, weekend: Weekend) -> Bool {
  @first <= saturday(weekend) <= @last or @first <= sunday(weekend) <= @last
}

// The weekends from `start` up to `end`, which isn't one of them.
data Run { start: Int, end: Int }

// An open-ended calendar has too many weekends to list.
pub type WeekendSet { runs: List<Run> }
  claim every run in @runs { first_weekend <= run.start < run.end <= last_weekend + 1 }
  claim every later in 0..@runs.size {
    every earlier in 0..later { @runs[earlier].end <= @runs[later].start }
  }

// The weekends that have both of their days among `days`.
pub fn weekends_within(days: Days) -> WeekendSet {
  claim every weekend: Weekend { result.has(weekend) == days.has_all_of(weekend) }

  var set = WeekendSet { runs: [] }
  set.push((days.first - 2).ceil_div(7), (days.last - 3).floor_div(7) + 1)
  set
}

pub fn only_weekend(weekend: Weekend) -> WeekendSet {
  weekends_within(Days { first: saturday(weekend), last: sunday(weekend) })
}

fn WeekendSet.push(edit self, start: Int, end: Int) {
  proved require if start < end {
    first_weekend <= start and end <= last_weekend + 1 and every run in @runs { run.end <= start }
  }

  claim @runs == if start < end { old @runs + [Run { start, end }] } else { old @runs }
  claim every weekend: Weekend {
    @has(weekend) == ((old self).has(weekend) or start <= weekend < end)
  }

  if start < end { @runs.push(Run { start, end }) }
}

// Leaves out each weekend that has either of its days among `days`.
pub fn WeekendSet.without(self, days: Days) -> WeekendSet {
  claim every weekend: Weekend {
    result.has(weekend) == (@has(weekend) and not days.has_part_of(weekend))
  }

  gap = Run { start: (days.first - 3).ceil_div(7), end: (days.last - 2).floor_div(7) + 1 }
  if days.last < days.first or gap.end <= gap.start { return self }
  var rest = WeekendSet { runs: [] }
  for at, run in @runs {
    invariant every kept in rest.runs { at > 0 and kept.end <= @runs[at - 1].end }

    rest.push(run.start, min(run.end, gap.start))
    rest.push(max(run.start, gap.end), run.end)
  }

  rest
}

spec fn WeekendSet.start_of(self, at: Int) -> Int { @runs.get(at)?.start else (last_weekend + 1) }

pub fn WeekendSet.intersection(self, other: WeekendSet) -> WeekendSet {
  claim every weekend: Weekend {
    result.has(weekend) == (@has(weekend) and other.has(weekend))
  }

  var both = WeekendSet { runs: [] }, at = 0, other_at = 0
  while @runs.get(at) is some(mine) and other.runs.get(other_at) is some(theirs) {
    invariant every weekend: Weekend {
      both.has(weekend)
        == (@has(weekend)
          and other.has(weekend)
          and weekend < max(@start_of(at), other.start_of(other_at)))
    }

    both.push(max(mine.start, theirs.start), min(mine.end, theirs.end))
    if mine.end < theirs.end { at += 1 } else { other_at += 1 }
  }

  both
}

pub fn WeekendSet.has(self, weekend: Int) -> Bool {
  @runs.any(run => run.start <= weekend < run.end)
}

pub fn WeekendSet.is_empty(self) -> Bool {
  claim result == every weekend: Weekend { not @has(weekend) }

  @runs.is_empty()
}

pub fn WeekendSet.count(self) -> Int { @runs.sum(run => run.end - run.start) }

pub fn WeekendSet.first_where(self, is_wanted: fn(Weekend) -> Bool) -> Weekend? {
  claim if result is some(weekend) { @has(weekend) and is_wanted(weekend) }
  claim if result is none {
    every weekend: Weekend { not (@has(weekend) and is_wanted(weekend)) }
  }

  for run in @runs {
    for weekend in run.start..run.end {
      if is_wanted(weekend) { return weekend }
    }
  }

  none
}
