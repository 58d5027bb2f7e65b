import server/scenarios { Reply, anonymous }
import ./scene { add_named, admin, hire, with_server }

with scenarios

test "a name is added once, by the office, and anyone who is signed in can list it" {
  with_server(() => {
    cook = hire("cook", "kitchen")
    for path in ["/processors", "/distributors", "/ingredients"] {
      expect anonymous().post(path, `{"name":"Acme"}`).status() == 401
      expect cook.post(path, `{"name":"Acme"}`).status() == 403
      expect add_named(path, "Acme").status() == 201
      expect add_named(path, "Acme").text_at("code") == "name_taken"
      expect add_named(path, " ").status() == 400
      expect cook.get(path).json_at("items") == `[{"id":1,"name":"Acme"}]`
    }
  })
}

fn post_product(processor_id: Int, code: Str) -> Reply {
  body = json.object().put("processor_id", processor_id).put("code", code).put("name", "Pizza")
  admin().post("/products", body.finish())
}

test "a processor has each code once, however it's typed" {
  with_server(() => {
    for name in ["Acme", "Birch"] { _ = add_named("/processors", name) }
    expect post_product(1, "pz-1").status() == 201
    expect post_product(1, " PZ-1").text_at("code") == "code_taken"
    expect post_product(2, "PZ-1").status() == 201
    expect post_product(3, "PZ-1").text_at("code") == "unknown_processor"
    expect admin().get("/products").text_at("items.0.code") == "PZ-1"
  })
}
