import keys
import server/scenarios
import ./scenes { add_loaded_room, add_lot, add_order, add_started_room, admin, with_server }

with scenarios, Keys, keys.KeyChecks = scenes.fake_keys()

test "the projection follows each box until it's delivered" {
  with_server(() => {
    add_started_room("A", pallets: 2, days: 4, target_color: 5)
    add_loaded_room("B", pallets: 1, capacity: 5, lot: add_lot(pallets: 3))
    add_order(march: 6, 5, 5, boxes: 70)

    shown = admin().get("/projection")
    expect shown.int_at("days.size") == 14 and shown.text_at("days.5.date") == "2027-03-06"
    expect shown.json_at("days.0.boxes") == json.encode(named([250, 0, 0, 0, 0, 0, 0, 0]))
    expect shown.json_at("days.5.boxes") == json.encode(named([150, 0, 0, 0, 100, 0, 0, 0]))
    expect shown.json_at("days.5.unassigned") == json.encode(named([150, 0, 0, 0, 30, 0, 0, 0]))
    expect shown.json_at("days.6.boxes") == json.encode(named([150, 0, 0, 0, 0, 30, 0, 0]))
    expect shown.json_at("days.10.boxes")
      == `{"1":150,"2":0,"3":0,"4":0,"5":0,"6":0,"7":0,"overripe":30}`
    expect admin().get("/projection?days=61").status() == 400
  })
}
