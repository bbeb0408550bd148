import keys
import tasks
import server/scenarios
import ./ripening { PaceChange }
import ./scenes {
  add_order, add_started_room, admin, check_color, check_color_on, color_of, pass_days, refusal_of,
  short_of, with_server,
}

with scenarios, Keys, keys.KeyChecks = scenes.fake_keys()

test "a check moves the projection, ahead or behind" {
  with_server(() => {
    batch = add_started_room("A", pallets: 2, days: 6, target_color: 4).batch
    pass_days(2)
    expect color_of(batch) == "2.0"
    expect admin().get("/batches").text_at("items.0.unsellable_on") == "2027-03-15"

    expect check_color(batch, "1.5").status() == 201
    pass_days(1)
    expect color_of(batch) == "2.0"

    expect check_color(batch, "4").status() == 201
    expect color_of(batch) == "4.0"
    expect admin().get("/batches").text_at("items.0.unsellable_on") == "2027-03-12"
  })
}

test "a check can't be greener than an earlier one, unless that's withdrawn" {
  with_server(() => {
    batch = add_started_room("A", pallets: 2, days: 6, target_color: 4).batch
    _ = check_color(batch, "2")
    typo = check_color(batch, "7").int_at("id")
    expect check_color(batch, "4").text_at("code") == "greener_than_before"
    expect refusal_of(["insert into color_check values (default, 1, '2027-03-01', 4)"])
      == "never_greener_by_day"

    expect admin().delete("/checks/{typo}").status() == 204 and color_of(batch) == "2.0"
    expect check_color(batch, "2").status() == 201
    expect admin().get("/batches/{batch}/checks").int_at("items.size") == 2
    for color in ["0.9", "8.1", "4.25"] { expect check_color(batch, color).status() == 400 }
  })
}

test "of checks that race each other, the ripest stands" {
  with_server(() => {
    batch = add_started_room("A", pallets: 2, days: 6, target_color: 4).batch
    statuses = tasks.map_index(4, i => check_color(batch, "{5 - i}").status())
    expect statuses.all(status => status is 201 | 409) and color_of(batch) == "5.0"
  })
}

test "fruit that runs ahead moves to an earlier order, and the check says so" {
  with_server(() => {
    fast = add_started_room("A", pallets: 2, days: 4, target_color: 3).batch
    steady = add_started_room("B", pallets: 2, days: 4, target_color: 3).batch
    saturday = add_order(march: 6, 5, 5, boxes: 80)
    monday = add_order(march: 8, 4, 4, boxes: 100)
    expect short_of(saturday) == 80 and admin().get("/batches").int_at("items.0.assigned") == 100

    pass_days(2)
    expect check_color(fast, "2").json_at("reassigned") == "[]"
    expect check_color(fast, "3.5").json_at("reassigned") == json.encode([
      Move { order_id: saturday, batch_id: fast, boxes_before: 0, boxes_after: 80 },
      Move { order_id: monday, batch_id: fast, boxes_before: 100, boxes_after: 0 },
      Move { order_id: monday, batch_id: steady, boxes_before: 0, boxes_after: 100 },
    ])
    expect short_of(saturday) == 0 and short_of(monday) == 0
  })
}

test "a check that's sent again isn't blamed for what a later check reassigned" {
  with_server(() => {
    batch = add_started_room("A", pallets: 2, days: 6, target_color: 4).batch
    add_order(march: 7, 4, 4, boxes: 100)
    (client, path) = (admin().with_header("idempotency-key", "k"), "/batches/{batch}/checks")
    expect client.post(path, `{"color":1}`).json_at("reassigned") == "[]"
    expect check_color(batch, "3.5").int_at("reassigned.0.boxes_after") == 0
    expect client.post(path, `{"color":1}`).json_at("reassigned") == "[]"

    // Once it's been withdrawn, it's neither shown nor made again.
    expect admin().delete("/checks/1").status() == 204
    expect client.post(path, `{"color":1}`).text_at("code") == "already_done"
    expect admin().get(path).int_at("items.size") == 1
  })
}

test "what's kept under a check's key is written and read as earlier builds had it" {
  march_3 = Date { year: 2027, month: 3, day: 3 }.day_number()
  first = Added { id: 1, batch_id: 7, previous: none }
  second = Added { id: 2, batch_id: 7, previous: Check { day: march_3, color: 2.5 } }
  (added, kept) = each(
    (first, `{"id":1,"batch_id":7}`),
    (second, `{"id":2,"batch_id":7,"previous_on":"2027-03-03","previous_color":2.5}`),
  )

  expect json.encode(added) == kept and json.decode<Added>(kept) == added
}

// ## Checks that are entered late

// The color that's projected for that day of March, as an order for any color shows it.
fn color_on(march: Int) -> Text {
  order = add_order(march, 2, 7, boxes: 1)
  color = admin().get("/orders/{order}").json_at("fruit.0.color")
  expect admin().post("/orders/{order}/cancel", "").status() == 204
  color
}

test "a late check counts from its own day, and can be withdrawn" {
  with_server(() => {
    add_started_room("A", pallets: 20, days: 6, target_color: 4)
    at_four = add_order(march: 7, 4, 4, boxes: 100)
    at_five = add_order(march: 7, 5, 5, boxes: 100)
    pass_days(4)
    reply = check_color_on(march: 3, batch: 1, "3.0")
    expect reply.json_at("reassigned") == json.encode([
      Move { order_id: at_four, batch_id: 1, boxes_before: 100, boxes_after: 0 },
      Move { order_id: at_five, batch_id: 1, boxes_before: 0, boxes_after: 100 },
    ])
    expect color_of(1) == "4.0" and color_on(march: 7) == "5.0"
    expect admin().get("/batches/1").text_at("unsellable_on") == "2027-03-13"
    expect admin().get("/batches/1/checks").text_at("items.0.checked_on") == "2027-03-03"

    expect admin().delete("/checks/{reply.int_at("id")}").status() == 204
    expect color_of(1) == "3.0" and short_of(at_four) == 0
  })
}

test "a weekend's checks are entered one after the other" {
  with_server(() => {
    add_started_room("A", pallets: 20, days: 6, target_color: 4)
    pass_days(4)
    expect check_color_on(march: 3, batch: 1, "2.2").status() == 201 and color_of(1) == "3.2"
    expect check_color_on(march: 4, batch: 1, "2.4").status() == 201 and color_of(1) == "2.9"
    expect color_on(march: 7) == "3.9"
  })
}

test "a late check goes on at the paces that the room has had since" {
  with_server(() => {
    add_started_room("A", pallets: 20, days: 6, target_color: 4)
    pass_days(3)
    expect scenes.set_pace(1, "0.2").status() == 200
    pass_days(2)
    expect check_color_on(march: 3, batch: 1, "3.0").status() == 201
    expect color_of(1) == "3.9" and color_on(march: 7) == "4.1" and color_on(march: 8) == "4.6"
  })
}

test "a late check of an unloaded batch decides where it may be delivered" {
  with_server(() => {
    add_started_room("A", pallets: 20, days: 6, target_color: 4)
    pass_days(6)
    expect scenes.unload_room(1).status() == 200
    pass_days(1)
    for stage in [4, 5] { add_order(march: 8, stage, stage, boxes: 100) }
    fruit = `{"fruit":[{"batch_id":1,"boxes":100}]}`
    expect admin().post("/orders/1/deliver", fruit).status() == 204
    expect admin().post("/orders/2/deliver", fruit).text_at("code") == "wrong_color"

    expect check_color_on(march: 6, batch: 1, "4.0").status() == 201 and color_of(1) == "5.0"
    expect admin().get("/batches/1").text_at("unsellable_on") == "2027-03-14"
    expect admin().post("/orders/2/deliver", fruit).status() == 204
    expect admin().get("/orders/1").json_at("fruit.0.color") == "4.5"
  })
}

test "a check's day has to be a date from the room's start up to today" {
  with_server(() => {
    add_started_room("A", pallets: 20, days: 6, target_color: 4)
    pass_days(2)
    path = "/batches/1/checks"
    for day in [`"2027-03-04"`, `"9999-12-31"`, `"Saturday"`, `"2027-02-30"`, `""`, "3", "null"] {
      expect admin().post(path, "\{\"color\":3,\"checked_on\":{day}}").status() == 400
    }

    for day in [`"2027-02-28"`, `"0000-01-01"`] {
      reply = admin().post(path, "\{\"color\":3,\"checked_on\":{day}}")
      expect reply.status() == 409 and reply.text_at("code") == "before_start"
    }

    expect color_of(1) == "2.0" and admin().get(path).int_at("items.size") == 0
    expect check_color_on(march: 1, batch: 1, "1.5").status() == 201 and color_of(1) == "2.5"
  })
}

test "a check with no day is today's" {
  body = each(`{"color":3.2}`, `{"color":3.2,"checked_on":"2027-03-05"}`)
  with_server(() => {
    add_started_room("A", pallets: 20, days: 6, target_color: 4)
    pass_days(4)
    expect admin().post("/batches/1/checks", body).status() == 201
    expect color_of(1) == "3.2" and color_on(march: 7) == "4.2"
    expect admin().get("/batches/1/checks").text_at("items.0.checked_on") == "2027-03-05"
  })
}

test "a check for a day before another moves nothing, until that one is withdrawn" {
  (color, color_today) = each(("3.0", "4.0"), ("3.2", "4.2"))
  with_server(() => {
    add_started_room("A", pallets: 20, days: 6, target_color: 4)
    order = add_order(march: 7, 4, 4, boxes: 100)
    pass_days(4)
    todays = check_color(1, "3.2").int_at("id")
    expect check_color_on(march: 3, batch: 1, color).json_at("reassigned") == "[]"
    expect color_of(1) == "3.2" and short_of(order) == 0
    expect admin().get("/batches/1/checks").text_at("items.1.checked_on") == "2027-03-03"

    expect admin().delete("/checks/{todays}").status() == 204
    expect color_of(1) == color_today and short_of(order) == 100
  })
}

test "a late check has to lie between the checks on either side of its day" {
  with_server(() => {
    add_started_room("A", pallets: 20, days: 6, target_color: 4)
    pass_days(4)
    _ = [check_color_on(march: 2, batch: 1, "2.0"), check_color(1, "3.2")]
    for color in ["1.9", "3.3"] {
      expect check_color_on(march: 3, batch: 1, color).text_at("code") == "greener_than_before"
    }

    expect color_of(1) == "3.2" and admin().get("/batches/1/checks").int_at("items.size") == 2
    expect check_color_on(march: 3, batch: 1, "2.5").status() == 201
  })
}

test "of late checks that race and contradict each other, just one is saved" {
  with_server(() => {
    add_started_room("A", pallets: 20, days: 6, target_color: 4)
    pass_days(4)
    statuses = tasks.map_index(3, i => check_color_on(march: 2 + i, batch: 1, "{4 - i}").status())
    expect statuses.sorted() == [201, 409, 409]
    expect admin().get("/batches/1/checks").int_at("items.size") == 1
  })
}

type Age = Int where 0 <= it <= 9

// Two batches share a room, and are seen to be the same color. Only the first's check is entered on
// its day. The change of pace is refused if it's drawn for after the program.
test "a late check gives the same colors as one that was entered on its day" (
  seen: Age,
  delay: Age,
  color: Color,
  change: PaceChange,
  unloaded_after: Age,
) {
  with_server(() => {
    add_started_room("A", pallets: 20, days: 6, target_color: 4, batches: 2)
    for day in 0..=seen + delay + 3 {
      if day == seen { expect check_color(1, color.text()).status() == 201 }
      if day == change.day { _ = scenes.set_pace(1, change.pace.text(), change.days) }
      if day == unloaded_after + 1 { expect scenes.unload_room(1).status() == 200 }
      if day == seen + delay {
        expect check_color_on(march: 1 + seen, batch: 2, color.text()).status() == 201
      }

      if day >= seen + delay {
        shown = admin().get("/batches")
        for field in ["color", "unsellable_on"] {
          expect shown.json_at("items.0.{field}") == shown.json_at("items.1.{field}")
        }
      }

      pass_days(1)
    }
  })
}
