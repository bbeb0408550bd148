// The routes for ripening rooms.
import error
import json { Json }
import sql { Row }
import server/db { Tx }
import server/http { Created }
import server/row_ids { Id }
import server/verbs { Verbs }
import ./access { Planner, Rooms }

pub fn add_routes(edit router: http.Router<Text>) { router.change("POST /rooms", add_room) }

type RoomName = Text where 1 <= it.char_count() <= 100
type Capacity = Int where 1 <= it <= 1_000  // in pallets

data NewRoom is Json { name: RoomName, capacity: Capacity }
data Room is Json, Row { id: Id<Rooms>, name: Text, capacity: Capacity }

fn add_room(planner: Planner, edit tx: Tx, new: NewRoom) -> Created<Room> {
  Created(
    tx.execute_one<Room>("""
      insert into {planner.rooms()} (name, capacity) values ({new.name}, {new.capacity})
      on conflict (name) do nothing returning *
      """)
      else fail error.conflict("Another room has that name.", code: "name_taken")
  )
}
