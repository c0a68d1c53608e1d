// Reads the single words of a plan: numbers, days, times and durations.
import ./curve { Point }
import ./units {
  Distance, Elevation, Flow, Liters, Meters, Suction, Weeks, max_flow, max_liters, max_weeks,
}
import ./week { Day, Minute, Minutes, minutes_per_day, minutes_per_hour }

// Something that the manager has to correct.
pub data Mistake { message: Text }

pub fn expected(what: Str, found: Str) -> Mistake {
  Mistake { message: "expected {what}, but found \"{found}\"" }
}

pub fn flow(word: Str) -> Flow {
  if word.parse_digits(10) is some(number) and Flow.of(number) is some(value) { return value }
  fail expected("whole liters per hour, from 0 to {max_flow}", word)
}

pub fn liters(word: Str) -> Liters {
  if word.parse_digits(10) is some(number) and Liters.of(number) is some(value) { return value }
  fail expected("whole liters, from 0 to {max_liters}", word)
}

pub fn weeks(word: Str) -> Weeks {
  if word.parse_digits(10) is some(number) and Weeks.of(number) is some(value) { return value }
  fail expected("whole weeks, from 1 to {max_weeks}", word)
}

pub fn distance(word: Str) -> Distance {
  if Meters.read(word) is some(meters) and Distance.of(meters) is some(value) { return value }
  fail expected("meters from 0 to 100000, with up to 3 decimals", word)
}

pub fn elevation(word: Str) -> Elevation {
  if Meters.read(word) is some(meters) and Elevation.of(meters) is some(value) { return value }
  fail expected("meters from -100000 to 100000, with up to 3 decimals", word)
}

pub fn suction(word: Str) -> Suction {
  if Meters.read(word) is some(meters) and Suction.of(meters) is some(value) { return value }
  fail expected("meters of suction from 0 to 10, with up to 3 decimals", word)
}

// Such as "8000:1.25".
pub fn point(word: Str) -> Point {
  (left, some(right)) = word.cut(':') else fail expected("FLOW:METERS, such as 8000:1.25", word)
  Point { flow: flow(left), meters: distance(right) }
}

pub fn day(word: Str) -> Day {
  Day.all.first_where(
    it => word.equals_no_case_ascii(it.short_name) or word.equals_no_case_ascii(it.name)
  ) else fail expected("a day, such as Mon", word)
}

// Such as "daily" or "Mon,Wed-Fri". A range may run past Sunday, as "Sat-Mon" does.
pub fn days(word: Str) -> List<Day> {
  if word.equals_no_case_ascii("daily") { return copy Day.all[..] }

  var chosen = List<Day>()
  for range in word.split(',') {
    (from, until) = range.cut('-')
    first = Int(day(from))
    last = Int(day(until else from))
    for step in 0..=(last - first).floor_mod(7) { chosen.push_unique(Day.all[(first + step) % 7]) }
  }

  chosen
}

fn small_number(digits: Str) -> Int? { Int(try u16.of(try digits.parse_digits(10))) }

fn minutes_after_midnight(word: Str) -> Int? {
  (left, some(right)) = word.cut(':') else return none
  hour = try small_number(left)
  minute = try small_number(right)
  if right.size != 2 or hour >= 24 or minute >= minutes_per_hour { return none }
  hour * minutes_per_hour + minute
}

// Reads a time such as "05:30" on that day.
pub fn time_on(weekday: Day, word: Str) -> Minute {
  minutes = minutes_after_midnight(word) else fail expected("a time from 00:00 to 23:59", word)
  Int(weekday) * minutes_per_day + minutes
}

fn total_minutes(word: Str) -> Int? {
  (hours, rest) = match word.cut('h') {
    (digits, some(after)) => (try small_number(digits), after)
    (_, none) => (0, word)
  }

  minutes = if rest.is_empty() { 0 } else { try small_number(try rest.strip_suffix("m")) }
  hours * minutes_per_hour + minutes
}

pub fn duration(word: Str) -> Minutes {
  if total_minutes(word) is some(minutes) and Minutes.of(minutes) is some(value) { return value }
  fail expected("a duration from 1m to 168h, such as 2h30m", word)
}
