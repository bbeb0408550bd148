import keys
import server/scenarios
import ./scenes { admin, with_server }

with scenarios, Keys, keys.KeyChecks = scenes.fake_keys()

test "a room has a name of its own, and holds at least a pallet" {
  with_server(() => {
    expect admin().post("/rooms", `{"name":"A","capacity":24}`).int_at("capacity") == 24
    expect admin().post("/rooms", `{"name":"A","capacity":8}`).text_at("code") == "name_taken"
    expect admin().post("/rooms", `{"name":"B","capacity":0}`).status() == 400
  })
}
