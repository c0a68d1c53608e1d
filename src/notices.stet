// What `fit` tells the manager about the blocks whose water it has changed.
import ./drawing_time { time_drawing }
import ./dry_time { DryTime, time_dry }
import ./period { Period, is_week_of }
import ./plan { Plan }
import ./units { Weeks }

// A number of minutes in the given plan, and the greater one in the fitted plan.
pub data Rise { was: Int, now: Int }

pub data DrierWeek { number: Int, rise: Rise }

// Both have an item for each part.
pub data Notices { drawing: List<Rise?>, dry: List<DrierWeek?> }

// Whether they tell of just the blocks that draw or are dry for longer, with the right figures.
pub spec fn Notices.are_true(self, given: Plan, fitted: Plan) -> Bool {
  @drawing.size == @dry.size == given.network.parts.size
    and every block, part in given.network.parts {
      if part.kind is :block(_) {
        tells_of_drawing(given, fitted, block, @drawing[block])
          and tells_of_dry(given, fitted, block, @dry[block])
      } else {
        @drawing[block] is none and @dry[block] is none
      }
    }
}

spec fn tells_of_drawing(given: Plan, fitted: Plan, block: Int, notice: Rise?) -> Bool {
  was = time_drawing(given, block, 7 * 24 * 60)
  now = time_drawing(fitted, block, 7 * 24 * 60)
  rise = notice else return now <= was
  now > was and rise.was == was and rise.now == now
}

// Whether that's a whole week of the season, and the block is dry for longer in it.
spec fn is_drier(given: Plan, fitted: Plan, block: Int, number: Int) -> Bool {
  number >= 1
    and (if given.season is some(weeks) { number <= weeks })
    and time_dry(fitted, block, number, 7 * 24 * 60) > time_dry(given, block, number, 7 * 24 * 60)
}

spec fn tells_of_dry(given: Plan, fitted: Plan, block: Int, notice: DrierWeek?) -> Bool {
  opaque

  first = notice else return every number: Int { not is_drier(given, fitted, block, number) }
  is_drier(given, fitted, block, first.number)
    and first.rise.was == time_dry(given, block, first.number, 7 * 24 * 60)
    and first.rise.now == time_dry(fitted, block, first.number, 7 * 24 * 60)
    and every earlier in 1..first.number { not is_drier(given, fitted, block, earlier) }
}

fn first_drier_week(was: DryTime, now: DryTime, season: Weeks?) -> DrierWeek? {
  // Any other week is like the one before it, in both plans.
  turns = [was.first_week, was.first_week + 1, now.first_week, now.first_week + 1]
  number = try turns.filter(it => now.in_week(it) > was.in_week(it)).min()
  if season is some(weeks) and number > weeks { return none }
  DrierWeek { number, rise: Rise { was: was.in_week(number), now: now.in_week(number) } }
}

proof fn misses_no_week(given: Plan, was: DryTime, fitted: Plan, now: DryTime, block: Int) {
  require was.is_true(given, block), now.is_true(fitted, block)
  claim if first_drier_week(was, now, given.season) returns notice {
    tells_of_dry(given, fitted, block, notice)
  }
}

pub fn compare(
  given: Plan,
  given_periods: [Period],
  fitted: Plan,
  fitted_periods: [Period],
) -> Notices {
  proved require is_week_of(given, given_periods),
    is_week_of(fitted, fitted_periods),
    fitted.is_like(given)
  claim result.are_true(given, fitted)

  was = drawing_time.weekly(given, given_periods)
  now = drawing_time.weekly(fitted, fitted_periods)
  drawing: List<Rise?> = List.filled_by(given.network.parts.size, id => {
    if given.is_block(id) and now[id] > was[id] {
      Rise { was: was[id], now: now[id] }
    } else {
      none
    }
  })

  was_dry = dry_time.by_block(given, given_periods)
  now_dry = dry_time.by_block(fitted, fitted_periods)
  dry = List.filled_by(given.network.parts.size, id => {
    if given.is_block(id) { first_drier_week(was_dry[id], now_dry[id], given.season) } else { none }
  })

  prove every block, part in given.network.parts {
    if part.kind is :block(_) { tells_of_dry(given, fitted, block, dry[block]) }
  } by {
    misses_no_week(given, was_dry[block], fitted, now_dry[block], block)
  }

  Notices { drawing, dry }
}
