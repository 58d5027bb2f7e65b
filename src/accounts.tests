import tasks
import server/scenarios
import ./scene { added, admin, hire, with_server, with_token }

with scenarios

test "only a director manages accounts" {
  with_server(() => {
    for client in [hire("cook", "kitchen"), hire("clerk", "office")] {
      expect client.get("/accounts").status() == 403
      expect client.post("/accounts", `{"name":"me","role":"director"}`).status() == 403
      expect client.post("/accounts/1/token", "").status() == 403
      expect client.delete("/accounts/1/token").status() == 403
    }

    expect hire("dana", "director").get("/accounts").int_at("items.size") == 4
  })
}

test "a token stops working once it's replaced or revoked" {
  with_server(() => {
    (ann, bo) = (hire("ann", "director"), hire("bo", "director"))
    expect admin().post("/accounts/2/token", "").status() == 201
    expect ann.get("/accounts").status() == 401 and bo.get("/accounts").status() == 200
    expect admin().delete("/accounts/3/token").status() == 204
    expect bo.get("/accounts").status() == 401
  })
}

test "a director whose token is revoked can't get a new one by a request that was under way" {
  with_server(() => {
    ann = hire("ann", "director").with_slow_body(400ms)
    (renewed, revoked) = tasks.all(
      () => ann.post("/accounts/2/token", "    "),
      () => {
        scenarios.wait(100ms)
        admin().delete("/accounts/2/token")
      },
    )

    expect revoked.status() == 204 and renewed.status() == 401
  })
}

test "a token is shown once, and is in no other reply, stored row or log line" {
  with_server(() => {
    since = scenarios.checkpoint()
    id = added(admin().post("/accounts", `{"name":"ann","role":"director"}`))
    retrying = admin().with_header("idempotency-key", "k")
    token = retrying.post("/accounts/{id}/token", "").text_at("token")
    ann = with_token("ann", token)
    expect ann.get("/accounts").json_at("items.1") == `{"id":2,"name":"ann","role":"director"}`
    expect not ann.post("/accounts/99/token", "").contains(token)

    stored = scene.select("select database_to_xml(true, true, '')::text")[0][0] else ""
    expect stored.contains("<name>ann</name>") and not stored.contains(token)
    expect not retrying.post("/accounts/{id}/token", "").contains(token)
    expect not since.was_logged(token)
  })
}
