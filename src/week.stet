// The repeating week, counted in minutes from Monday 00:00, and the programs that run in it.
//
// A run that's unfinished at Sunday 24:00 goes on into the next week. That part is its *overrun*.

pub const minutes_per_hour = 60
pub const minutes_per_day = 24 * minutes_per_hour
pub const minutes_per_week = 7 * minutes_per_day

pub type Minute = Int where 0 <= it < minutes_per_week
pub type Minutes = Int where 1 <= it <= minutes_per_week

pub table Day | short_name: Str {
  monday      | "Mon"
  tuesday     | "Tue"
  wednesday   | "Wed"
  thursday    | "Thu"
  friday      | "Fri"
  saturday    | "Sat"
  sunday      | "Sun"
}

// A stretch of time that comes back every week. It may run past the week's end.
pub data Span { start: Minute, length: Minutes }

// The first minute after the span, counted from the start of the week that it began in.
pub fn Span.end(self) -> Int { @start + @length }

pub fn Span.covers(self, minute: Minute) -> Bool {
  // What runs past the week's end covers the start of the next week.
  claim result == (@start <= minute < @end() or minute + minutes_per_week < @end())

  (minute - @start).floor_mod(minutes_per_week) < @length
}

// The same span that many minutes later, around the week's end if need be.
pub fn Span.shifted(self, minutes: Int) -> Span {
  Span { start: (@start + minutes).floor_mod(minutes_per_week), length: @length }
}

fn Span.overlaps(self, other: Span) -> Bool {
  claim result == any minute: Minute { @covers(minute) and other.covers(minute) }

  @covers(other.start) or other.covers(@start)
}

// Whether any of the runs is under way. It may have started this week or last week.
pub spec fn is_on(runs: [Span], minute: Int) -> Bool {
  any run in runs {
    0 <= minute - run.start < run.length or minute + 7 * 24 * 60 - run.start < run.length
  }
}

// Whether one of the runs started last week, and is still under way.
pub spec fn is_in_overrun(runs: [Span], minute: Int) -> Bool {
  any run in runs { minute + 7 * 24 * 60 - run.start < run.length }
}

// A line is `on` if it's running, but isn't in an overrun.
pub type Phase = off | on | overrun

pub spec fn phase_of(runs: [Span], minute: Int) -> Phase {
  if is_in_overrun(runs, minute) { :overrun } else if is_on(runs, minute) { :on } else { :off }
}

// Whether there's a minute in which both are under way.
pub fn overlap(runs: [Span], others: [Span]) -> Bool {
  claim result == any minute: Minute { is_on(runs, minute) and is_on(others, minute) }

  runs.any(run => others.any(other => run.overlaps(other)))
}

// Says for each minute of the week whether a run starts or stops there.
fn mark_changes(runs: [Span]) -> List<Bool> {
  claim result.size == minutes_per_week
  claim every run in runs { result[run.start] and result[run.end() % minutes_per_week] }

  var is_change = List.filled(minutes_per_week, false)
  for run in runs {
    is_change[run.start] = true
    is_change[run.end() % minutes_per_week] = true
  }

  is_change
}

// Whether the spans fill the week, in order, with no gap or overlap.
pub spec fn fills_week(spans: [Span]) -> Bool {
  spans.size > 0
    and spans[0].start == 0
    and spans[spans.size - 1].end() == minutes_per_week
    and (every i in 1..spans.size { spans[i].start == spans[i - 1].end() })
    and is_within_week(spans)
}

// Whether they do so as far as that minute.
pub spec fn fills_until(spans: [Span], end: Int) -> Bool {
  if spans.size == 0 { return end == 0 }
  spans[0].start == 0
    and spans[spans.size - 1].end() == end
    and (every i in 1..spans.size { spans[i].start == spans[i - 1].end() })
    and is_within_week(spans)
}

pub spec fn is_within_week(spans: [Span]) -> Bool {
  every span in spans { span.end() <= minutes_per_week }
}

pub proof fn misses_no_minute(spans: [Span], minute: Minute) {
  require fills_week(spans)
  claim any span in spans { span.start <= minute < span.end() }
}

// Divides the week into periods, wherever a run starts or stops.
pub fn divide(runs: [Span]) -> List<Span> {
  claim fills_week(result)

  // Looking at a period's first minute is as good as looking at all of them.
  claim every period in result {
    every run in runs {
      every minute in period.start..period.end() {
        run.covers(minute) == run.covers(period.start)
          and (minute + minutes_per_week < run.end())
            == (period.start + minutes_per_week < run.end())
      }
    }
  }

  is_change = mark_changes(runs)
  var periods = List<Span>(), start = 0
  for minute in 1..minutes_per_week {
    if is_change[minute] {
      periods.push(Span { start, length: minute - start })
      start = minute
    }
  }

  periods.push(Span { start, length: minutes_per_week - start })
  periods
}

// The parts of the week in which none of the runs is under way.
pub fn gaps(runs: [Span]) -> List<Span> {
  claim every minute: Minute { is_on(result, minute) == not is_on(runs, minute) }

  periods = divide(runs)
  found = periods.filter(period => not runs.any(run => run.covers(period.start)))
  prove every minute: Minute { is_on(found, minute) == not is_on(runs, minute) } by {
    misses_no_minute(periods, minute)
  }

  found
}

// The first minute after this one in which a run starts or stops, or else the week's end.
pub fn next_change(runs: [Span], minute: Minute) -> Int {
  claim minute < result <= minutes_per_week
  claim every later in minute..result { is_on(runs, later) == is_on(runs, minute) }
  claim every later in minute..result { is_in_overrun(runs, later) == is_in_overrun(runs, minute) }

  var next = minutes_per_week
  for run in runs {
    end = run.end() % minutes_per_week
    if minute < run.start < next { next = run.start }
    if minute < end < next { next = end }
  }

  next
}

// Says for each minute of the week which of the spans it's in.
pub fn positions(spans: [Span]) -> List<Size> {
  proved require fills_week(spans)
  claim result.size == minutes_per_week
  claim every minute, at in result {
    at < spans.size and spans[at].start <= minute < spans[at].end()
  }

  var found = List<Size>()
  for at, span in spans {
    invariant found.size == if at == 0 { 0 } else { spans[at - 1].end() }

    found.grow_by(span.length, at)
  }

  found
}

// Whether each span starts at least that many minutes after the one before it ends.
spec fn are_apart(spans: [Span], gap: Int) -> Bool {
  every i in 1..spans.size { spans[i - 1].end() + gap <= spans[i].start }
}

// Joins the spans that touch. They have to be in order, within one week.
pub fn join_within_week(spans: [Span]) -> List<Span> {
  claim every minute: Minute { is_on(result, minute) == is_on(spans, minute) }
  claim result.is_empty() == spans.is_empty()
  claim if is_within_week(spans) { is_within_week(result) }
  claim if are_apart(spans, 0) { are_apart(result, 1) }

  var joined = List<Span>()
  for span in spans {
    if edit joined.last() is some(last) and last.end() == span.start {
      last.length += span.length
    } else {
      joined.push(span)
    }
  }

  joined
}

// Joins across the week's end too, so it's only for what happens alike in every week.
pub fn join(spans: [Span]) -> List<Span> {
  claim every minute: Minute { is_on(result, minute) == is_on(spans, minute) }
  claim result.is_empty() == spans.is_empty()
  claim if are_apart(spans, 0) { are_apart(result, 1) }

  var joined = join_within_week(spans)
  if joined.size > 1
      and joined[0].start == 0
      and joined[joined.size - 1].end() == minutes_per_week {
    first = joined.remove(0)
    joined[joined.size - 1].length += first.length
  }

  joined
}

// Such as "05:30".
pub fn clock_text(minutes: Int) -> Text {
  "{(minutes / minutes_per_hour).zero_pad(2)}:{(minutes % minutes_per_hour).zero_pad(2)}"
}

// Such as "Tue 05:30".
pub fn minute_text(minute: Minute) -> Text {
  "{Day.all[minute / minutes_per_day].short_name} {clock_text(minute % minutes_per_day)}"
}

// Such as "Tue 05:30-24:00" or "Sun 22:00-next Mon 02:00".
pub fn Span.text(self) -> Text {
  last_day = (@end() - 1) / minutes_per_day
  from = minute_text(@start)
  until = clock_text(@end() - last_day * minutes_per_day)
  if last_day == @start / minutes_per_day { return "{from}-{until}" }

  next = if @end() > minutes_per_week { "next " } else { "" }
  "{from}-{next}{Day.all[last_day % 7].short_name} {until}"
}
