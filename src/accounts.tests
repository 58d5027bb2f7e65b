import tasks
import server/scenarios
import ./scene {
  added, admin, arrived, body, hire, order_everything, pizza, with_catalog, with_server, with_token,
}

with scenarios

test "only a director manages accounts" {
  with_server(() => {
    for client in [hire("cook", "kitchen"), hire("clerk", "office")] {
      expect client.get("/accounts").status() == 403
      expect client.post("/accounts", `{"name":"me","role":"director"}`).status() == 403
      expect client.post("/accounts/1/token", "").status() == 403
      expect client.delete("/accounts/1/token").status() == 403
    }

    expect hire("dana", "director").get("/accounts").int_at("items.size") == 4
  })
}

test "a token stops working once it's replaced or revoked" {
  with_server(() => {
    (ann, bo) = (hire("ann", "director"), hire("bo", "director"))
    expect admin().post("/accounts/2/token", "").status() == 201
    expect ann.get("/accounts").status() == 401 and bo.get("/accounts").status() == 200
    expect admin().delete("/accounts/3/token").status() == 204
    expect bo.get("/accounts").status() == 401
  })
}

test "a director whose token is revoked can't get a new one by a request that was under way" {
  with_server(() => {
    ann = hire("ann", "director").with_slow_body(400ms)
    (renewed, revoked) = tasks.all(
      () => ann.post("/accounts/2/token", "    "),
      () => {
        scenarios.wait(100ms)
        admin().delete("/accounts/2/token")
      },
    )

    expect revoked.status() == 204 and renewed.status() == 401
  })
}

fn everything_stored() -> Text {
  scene.select("select database_to_xml(true, true, '')::text")[0][0] else ""
}

// These have each kind of caller that writes.
table Write | role: Str  | path: Str {
  receipt   | "kitchen"  | "/receipts"
  name      | "office"   | "/processors"
  account   | "director" | "/accounts"
  token     | "director" | "/accounts/1/token"
}

fn Write.body(self) -> Text {
  line = arrived(order_everything(), pizza, 1)
  body(match self {
    :receipt => "<'distributor_id':1,'ticket':'T','received_on':'2027-02-02','lines':[{line}]>"
    :name => "<'name':'Cedar'>"
    :account => "<'name':'bo','role':'director'>"
    :token => "<>"
  })
}

test "once a token has been revoked or replaced, a write that it began changes nothing" {
  (write, ending) = (each(Write.all), each("DELETE", "POST"))
  with_catalog(() => {
    (ann, sent) = (hire("ann", write.role).with_slow_body(400ms), write.body())
    (reply, stored) = tasks.all(
      () => ann.post(write.path, sent),
      () => {
        scenarios.wait(100ms)
        expect admin().call(ending, "/accounts/2/token", "").status() is 201 | 204
        everything_stored()
      },
    )

    expect reply.status() == 401
    expect everything_stored() == stored
  })
}

test "a revocation wins its race with a renewal, whichever gets the district's lock first" {
  with_server(() => {
    ann = hire("ann", "director")
    (revoked, renewed) = simulate(only: [], () => {
      tasks.all(() => admin().delete("/accounts/2/token"), () => ann.post("/accounts/2/token", ""))
    })

    expect revoked.status() == 204
    last = if renewed.status() == 201 { with_token("ann", renewed.text_at("token")) } else { ann }
    expect last.get("/accounts").status() == 401
  })
}

test "a token is shown once, and is in no other reply, stored row or log line" {
  with_server(() => {
    since = scenarios.checkpoint()
    id = added(admin().post("/accounts", `{"name":"ann","role":"director"}`))
    retrying = admin().with_header("idempotency-key", "k")
    token = retrying.post("/accounts/{id}/token", "").text_at("token")
    ann = with_token("ann", token)
    expect ann.get("/accounts").json_at("items.1") == `{"id":2,"name":"ann","role":"director"}`
    expect not ann.post("/accounts/99/token", "").contains(token)

    stored = everything_stored()
    expect stored.contains("<name>ann</name>") and not stored.contains(token)
    expect not retrying.post("/accounts/{id}/token", "").contains(token)
    expect not since.was_logged(token)
  })
}
