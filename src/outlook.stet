// The routes that look ahead.
import json { Json }
import time { Date }
import server/db { Tx }
import server/http { SignedIn }
import server/verbs { Verbs }
import ./access { Login }
import ./lots
import ./plan_report { Report, Warehouse }
import ./projection
import ./rooms
import ./stock

pub fn add_routes(edit router: http.Router<Login>) {
  router.query("GET /projection", show_projection)
  router.read("GET /plan", show_plan)
}

// How many days to cover, counting today.
type Days = Int where 1 <= it <= 60
data Horizon is http.Query { days: Days = 14 }

// ## The projection

// Each count is by stage.
data ProjectedDay is Json { date: Date, boxes: Map<Text, Int>, unassigned: Map<Text, Int> }
data Projection is Json { days: List<ProjectedDay> }

const stage_names: List<Text> = ["1", "2", "3", "4", "5", "6", "7", "overripe"]

fn named(counts: [Int]) -> Map<Text, Int> {
  var by_name = Map<Text, Int>()
  for at, name in stage_names { by_name[name] = counts[at] }
  by_name
}

fn show_projection(_: SignedIn<Login>, edit tx: Tx, horizon: Horizon) -> Projection {
  now = stock.load(edit tx)
  in_stock = lots.all_in_stock(edit tx)
  Projection {
    days: List.filled_by(horizon.days, ahead => {
      day = now.today.day_number() + ahead
      counts = projection.counts_on(day, now, in_stock)
      ProjectedDay {
        date: Date.from_day_number(day),
        boxes: named(counts.boxes),
        unassigned: named(counts.unassigned),
      }
    }),
  }
}

// ## The plan

// The search may be long, so it holds neither a connection nor the core.
fn show_plan(_: SignedIn<Login>, request: http.Request, horizon: Horizon) -> Report {
  warehouse = db.snapshot(tx => Warehouse {
    now: stock.load(edit tx),
    rooms: rooms.all_rooms(edit tx),
    lots: lots.all_in_stock(edit tx),
  })

  request.compute(() => warehouse.report(horizon.days))
}
