// Writes a plan's file again, with the lines that `fit` has moved. It works on bytes, since a
// comment needn't be UTF-8.
import ./fit { Fitted }
import ./notices { Notices }
import ./plan { Plan, Timer }
import ./week { Day, Span, minutes_per_day }
import ./wording { duration_text }

// The DAYS and TIMES of a timer line.
data When { days: Text, times: Text }

fn as_written(timer: Timer) -> When {
  words = timer.text.words().list()
  When { days: words[2], times: words[3] }
}

fn days_of(runs: [Span]) -> List<Day> {
  Day.all.filter(day => runs.any(run => run.start / minutes_per_day == Int(day)))
}

fn as_moved(timer: Timer, runs: [Span]) -> When {
  written = as_written(timer)
  days = days_of(runs)

  // A line's first runs are those of one day, with its times in their order.
  one_day = runs[..written.times.split(',').count()]
  When {
    days: if days == days_of(timer.runs) {
      written.days
    } else {
      days.map(day => day.short_name).join(",")
    },
    times: one_day.map(run => week.clock_text(run.start % minutes_per_day)).join(","),
  }
}

// Replaces the line's third and fourth words, and keeps the spaces around them.
fn with_when(line: [u8], when: When) -> List<u8> {
  words = line.words().list()
  var written = List<u8>(), rest = line
  for at, new_word in [words[0], words[1], when.days.bytes, when.times.bytes] {
    (spaces, some(after)) = rest.cut_bytes(words[at]) else panic("it's the line's next word")
    written.extend(concat([spaces, new_word]))
    rest = after
  }

  concat([written, rest])
}

fn notices_text(plan: Plan, notices: Notices) -> Text {
  var text = ""
  for block, notice in notices.drawing {
    rise = notice else continue
    text += "# Block {plan.name_of(block)} now draws for {duration_text(rise.now)} a week, "
      + "up from {duration_text(rise.was)}.\n"
  }

  for block, notice in notices.dry {
    drier = notice else continue
    text += "# Block {plan.name_of(block)} is now dry for {duration_text(drier.rise.now)} "
      + "in week {drier.number.with_commas()}, up from {duration_text(drier.rise.was)}.\n"
  }

  text
}

// `given` is the plan that was read from the file.
pub fn write(
  file: [u8],
  given: Plan,
  fitted: Fitted,
  notices: Notices,
  shortfalls_left: Int,
) -> List<u8> {
  var lines = (file.strip_suffix("\n") else file).split('\n').map(line => copy line), comments = ""
  for id, timer in given.timers {
    label = "line {timer.line} ({given.name_of(timer.part)})"
    match fitted.fates[id] {
      :left_alone => {}
      :no_room => comments += "# No room for {label}.\n"
      :moved => {
        from = as_written(timer)
        to = as_moved(timer, fitted.plan.timers[id].runs)
        lines[timer.line - 1] = with_when(lines[timer.line - 1], to)
        comments += "# Moved {label} from {from.days} {from.times} to {to.days} {to.times}.\n"
      }
    }
  }

  concat([
    lines.join("\n"),
    "\n",
    comments,
    notices_text(given, notices),
    "# Shortfalls left: {shortfalls_left.with_commas()}.\n",
  ])
}
