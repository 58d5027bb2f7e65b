import server/scenarios
import ./scene { hire, admin, with_server }

with scenarios

test "only a director manages accounts" {
  with_server(() => {
    for client in [hire("cook", "kitchen"), hire("clerk", "office")] {
      expect client.get("/accounts").status() == 403
      expect client.post("/accounts", `{"name":"me","role":"director"}`).status() == 403
      expect client.post("/accounts/1/token", "").status() == 403
      expect client.delete("/accounts/1/token").status() == 403
    }

    expect hire("dana", "director").get("/accounts").int_at("items.size") == 4
  })
}

test "a token stops working once it's replaced or revoked" {
  with_server(() => {
    (ann, bo) = (hire("ann", "director"), hire("bo", "director"))
    expect admin().post("/accounts/2/token", "").status() == 201
    expect ann.get("/accounts").status() == 401 and bo.get("/accounts").status() == 200
    expect admin().delete("/accounts/3/token").status() == 204
    expect bo.get("/accounts").status() == 401
  })
}
