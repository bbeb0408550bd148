import server/scenarios { anonymous }
import ./scenes { admin, hire, with_server }

with scenarios, Keys, KeyChecks = scenes.fake_keys()

test "only an admin hands out tokens, and a new token ends the last one" {
  with_server(() => {
    ann = hire("ann", "planner")
    expect anonymous().post("/accounts/2/token", "").status() == 401
    expect ann.post("/accounts/2/token", "").status() == 403
    expect admin().post("/accounts/2/token", "").status() == 201
    expect ann.post("/accounts/2/token", "").status() == 401
  })
}

test "a planner adds rooms until their token is taken back, and other roles can't" {
  with_server(() => {
    pia = hire("pia", "planner")
    for role in ["operator", "sales"] {
      expect hire(role, role).post("/rooms", `{"name":"A","capacity":1}`).status() == 403
    }

    expect pia.post("/rooms", `{"name":"A","capacity":1}`).status() == 201
    expect admin().delete("/accounts/2/token").status() == 204
    expect pia.post("/rooms", `{"name":"B","capacity":1}`).status() == 401
  })
}
