fn days(first: Str, last: Str) -> Days {
  Days {
    first: (Date.parse(first) else panic("not a date")).day_number(),
    last: (Date.parse(last) else panic("not a date")).day_number(),
  }
}

fn saturdays(set: WeekendSet) -> List<Text> {
  var dates = List<Text>()
  _ = set.first_where(weekend => {
    dates.push("{saturday_date(weekend)}")
    false
  })

  dates
}

test "a weekend is a Saturday and a Sunday" (weekend: Weekend) {
  expect saturday_date(weekend).weekday() == 6 and sunday_date(weekend).weekday() == 7
}

test "a weekend has to lie wholly within the dates" {
  expect saturdays(weekends_within(days("2027-01-09", "2027-01-17")))
    == ["2027-01-09", "2027-01-16"]
  expect weekends_within(days("2027-01-10", "2027-01-16")).is_empty()
}

test "either day rules a weekend out, and a weekday doesn't" {
  open = weekends_within(days("2027-01-06", "2027-01-31"))
    .without(days("2027-01-09", "2027-01-09"))
    .without(days("2027-01-18", "2027-01-22"))
    .without(days("2027-01-31", "2027-01-31"))
  expect saturdays(open) == ["2027-01-16", "2027-01-23"]
}

test "the first and last weekends that have dates can be used" {
  all_dates = saturdays(weekends_within(days("0000-01-01", "0000-01-02")))
    + saturdays(weekends_within(days("9999-12-20", "9999-12-31")))
  expect all_dates == ["0000-01-01", "9999-12-25"]
}

type NearDay = Int where -40 <= it <= 40

fn set_without(window: Days, gaps: [(NearDay, NearDay)]) -> WeekendSet {
  var set = weekends_within(window)
  for (first, last) in gaps { set = set.without(Days { first, last }) }
  set
}

test "a set has the weekends that a look at each day finds" (
  first: NearDay,
  last: NearDay,
  mine: List<(NearDay, NearDay)>,
  theirs: List<(NearDay, NearDay)>,
) {
  window = Days { first, last }
  set = set_without(window, mine).intersection(set_without(window, theirs))
  var count = 0
  for weekend in -8..8 {
    is_open = [saturday(weekend), sunday(weekend)].all(day => {
      first <= day <= last and not (mine + theirs).any(((from, to)) => from <= day <= to)
    })

    expect set.has(weekend) == is_open
    if is_open { count += 1 }
  }

  expect set.count() == count and set.is_empty() == (count == 0)
}

test "both days of a weekend are known as that weekend, and the days around it as none" {
  weekend: Weekend = each(-1, 0, 2975)
  days = List.filled_by(4, at => weekend_of(Date.from_day_number(saturday(weekend) - 1 + at)))
  expect days == [none, weekend, weekend, none]
}
