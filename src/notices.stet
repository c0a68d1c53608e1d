// What `fit` tells the manager about the blocks whose water it has changed.
import ./drawing_time { time_drawing }
import ./period { Period, is_week_of }
import ./plan { Plan }

// A number of minutes in the given plan, and the greater one in the fitted plan.
pub data Rise { was: Int, now: Int }

// It has an item for each part.
pub data Notices { drawing: List<Rise?> }

// Whether they tell of just the blocks that draw for longer, with the right figures.
pub spec fn Notices.are_true(self, given: Plan, fitted: Plan) -> Bool {
  @drawing.size == given.network.parts.size and every block, part in given.network.parts {
    if part.kind is :block(_) {
      tells_of_drawing(given, fitted, block, @drawing[block])
    } else {
      @drawing[block] is none
    }
  }
}

spec fn tells_of_drawing(given: Plan, fitted: Plan, block: Int, notice: Rise?) -> Bool {
  was = time_drawing(given, block, 7 * 24 * 60)
  now = time_drawing(fitted, block, 7 * 24 * 60)
  rise = notice else return now <= was
  now > was and rise.was == was and rise.now == now
}

// `before` and `after` are the two plans' weeks.
pub fn compare(given: Plan, before: [Period], fitted: Plan, after: [Period]) -> Notices {
  proved require is_week_of(given, before), is_week_of(fitted, after), fitted.is_like(given)
  claim result.are_true(given, fitted)

  was = drawing_time.weekly(given, before)
  now = drawing_time.weekly(fitted, after)
  drawing: List<Rise?> = List.filled_by(given.network.parts.size, id => {
    if given.is_block(id) and now[id] > was[id] {
      Rise { was: was[id], now: now[id] }
    } else {
      none
    }
  })

  Notices { drawing }
}
