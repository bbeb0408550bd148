import keys
import server/scenarios { anonymous }
import ./scenes { admin, hire, with_server }

with scenarios, Keys, keys.KeyChecks = scenes.fake_keys()

test "an admin finds an account, and sees that its token has been taken back" {
  with_server(() => {
    sam = hire("sam", "sales")
    expect admin().get("/accounts").body
      == """
        \{"items":[\{"id":1,"name":"admin","role":"admin","has_token":false},
        \{"id":2,"name":"sam","role":"sales","has_token":true}]}
        """.replace("\n", "")
    expect sam.get("/accounts").status() == 403 and anonymous().get("/accounts").status() == 401

    expect admin().delete("/accounts/2/token").status() == 204
    expect admin().get("/accounts").json_at("items.1")
      == `{"id":2,"name":"sam","role":"sales","has_token":false}`
  })
}

test "any admin can list the accounts, for as long as their own token works" {
  with_server(() => {
    eve = hire("eve", "admin")
    expect eve.post("/accounts/1/token", "").status() == 201
    expect eve.get("/accounts").json_at("items.0.has_token") == "true"

    expect admin().delete("/accounts/2/token").status() == 204
    expect eve.get("/accounts").status() == 401
  })
}

test "accounts come 100 at a time, in order of id" {
  with_server(() => {
    for id in 2..=102 {
      _ = admin().post("/accounts", "\{\"name\":\"{1000 - id}\",\"role\":\"operator\"}")
    }

    _ = admin().post("/accounts/2/token", "")
    first = admin().get("/accounts")
    expect first.int_at("items.size") == 100
    for at in 0..100 { expect first.int_at("items.{at}.id") == at + 1 }

    rest = admin().get("/accounts?after={first.text_at("next")}")
    expect rest.int_at("items.size") == 2 and rest.int_at("items.0.id") == 101
    expect not rest.contains("next")
  })
}

test "each token that's issued is new, even under one key, and revoking it leaves ADMIN_TOKEN" {
  with_server(() => {
    client = admin().with_header("idempotency-key", "k")
    tokens = List.filled_by(2, _ => client.post("/accounts/1/token", "").text_at("token"))
    expect tokens[0] != tokens[1]
    holders = tokens.map(token => scenes.with_token("holder", token))
    expect holders.map(holder => holder.get("/accounts").status()) == [401, 200]

    expect admin().delete("/accounts/1/token").status() == 204
    expect holders[1].get("/accounts").status() == 401 and admin().get("/accounts").status() == 200
  })
}
