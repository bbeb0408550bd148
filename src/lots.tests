import keys
import server/scenarios { kill, start }
import ./scenes { add_lot, admin, with_server }

with scenarios, Keys, keys.KeyChecks = scenes.fake_keys()

test "a lot is in stock until its last pallet has gone" {
  with_server(() => {
    id = add_lot(pallets: 5)
    expect admin().get("/lots").text_at("items.0.green_until") == "2027-03-22"
    expect admin().post("/lots/{id}/discard", `{"pallets":2}`).int_at("pallets_left") == 3
    expect admin().post("/lots/{id}/discard", `{"pallets":4}`).text_at("code") == "too_few_pallets"
    expect admin().post("/lots/{id}/discard", `{"pallets":3}`).status() == 200
    expect admin().get("/lots").int_at("items.size") == 0
    expect admin().post("/lots/99/discard", `{"pallets":1}`).status() == 404
  })
}

test "the day is the warehouse's, and not UTC's" {
  with_server(() => {
    kill()
    start(["TIME_ZONE=Pacific/Honolulu"])
    _ = add_lot(pallets: 1)
    expect admin().get("/lots").text_at("items.0.received_on") == "2027-02-28"
  })
}
