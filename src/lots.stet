// The routes for green fruit. A lot is the pallets that arrived together.
import error
import json { Json }
import sql { Row }
import time { Date }
import server/db { Page, Tx }
import server/http { Created, SignedIn }
import server/owned
import server/row
import server/row_ids { Id }
import server/verbs { Verbs }
import ./access { Login, Lots, Operator }
import ./calendar

pub fn add_routes(edit router: http.Router<Login>) {
  router.change("POST /lots", receive)
  router.read("GET /lots", list_in_stock)
  router.change("POST /lots/:id/discard", discard)
}

pub type Pallets = Int where 1 <= it <= 1_000
pub type BoxesPerPallet = Int where 1 <= it <= 1_000
type Reference = Text where 1 <= it.char_count() <= 100
type GreenDays = Int where 0 <= it <= 365

// `green_days` is how long the fruit will keep before it starts to turn by itself.
data NewLot is Json {
  reference: Reference,
  pallets: Pallets,
  boxes_per_pallet: BoxesPerPallet,
  green_days: GreenDays = 21,
}

pub data Lot is Json, Row {
  id: Id<Lots>,
  reference: Text,
  received_on: Date,
  green_until: Date,
  boxes_per_pallet: BoxesPerPallet,
  pallets: Pallets,
  pallets_left: Size,
}

fn receive(operator: Operator, edit tx: Tx, new: NewLot) -> Created<Lot> {
  today = calendar.today()
  Created(row.required(tx.execute_one<Lot>("""
    insert into {operator.lots()}
      (reference, received_on, green_until, boxes_per_pallet, pallets, pallets_left)
    values ({new.reference}, {today}, {today}::date + {new.green_days}::int,
      {new.boxes_per_pallet}, {new.pallets}, {new.pallets})
    returning *
    """)))
}

fn list_in_stock(_: SignedIn<Login>, paging: owned.Wanted<100>) -> Page<Lot> {
  db.page<Lot>(access.lots().where("pallets_left > 0"), "id", paging.page())
}

pub fn all_in_stock(edit tx: Tx) -> List<Lot> {
  tx.all<Lot>("select * from {access.lots()} where pallets_left > 0 order by id")
}

// Takes pallets out of the green stock, and returns the lot as it then is. The database refuses the
// change unless the caller also records where they went.
pub fn take_pallets(operator: Operator, edit tx: Tx, id: Int, pallets: Pallets) -> Lot {
  lot = error.found(tx.find<Lot>(access.lots(), id))
  if pallets > lot.pallets_left {
    fail error.conflict("The lot doesn't have that many pallets left.", code: "too_few_pallets")
  }

  after = Lot { ..copy lot, pallets_left: lot.pallets_left - pallets }
  tx.save(operator.lots(), lot, after)
  after
}

data Discard is Json { pallets: Pallets }

fn discard(operator: Operator, edit tx: Tx, id: Int, body: Discard) -> Lot {
  lot = take_pallets(operator, edit tx, id, body.pallets)
  tx.must_change("""
    update {operator.lots()} set pallets_discarded = pallets_discarded + {body.pallets}
    where id = {id}
    """)
  lot
}
