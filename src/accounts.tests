import server/scenarios { anonymous }
import ./scenes { admin, hire, with_server, with_token }

with scenarios

test "only the admin adds accounts, and never another admin" {
  with_server(() => {
    expect scenes.add_account(hire("sue", "supervisor"), "mo", "mechanic").status() == 403
    expect scenes.add_account(anonymous(), "mo", "mechanic").status() == 401
    expect scenes.add_account(with_token("eve", "a guess"), "mo", "mechanic").status() == 401
    expect scenes.add_account(admin(), "al", "admin").status() == 400
    expect admin().get("/accounts").json_at("items")
      == `[{"id":2,"name":"sue","role":"supervisor"}]`
  })
}

// A 403 shows that the token was known, and a 401 that it wasn't.
test "a token stops working once it's replaced or revoked" {
  with_server(() => {
    first = hire("mo", "mechanic")
    expect first.get("/accounts").status() == 403

    second = with_token("mo", admin().post("/accounts/2/token", "").text_at("token"))
    expect first.get("/accounts").status() == 401 and second.get("/accounts").status() == 403

    expect admin().delete("/accounts/2/token").status() == 204
    expect second.get("/accounts").status() == 401
  })
}

test "the admin can't be given a token that would outlive the setting" {
  with_server(() => { expect admin().post("/accounts/1/token", "").status() == 404 })
}
