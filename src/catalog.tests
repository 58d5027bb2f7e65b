import server/scenarios { anonymous }
import ./scene { add_named, with_server }

with scenarios

test "a processor is added once, by someone who is signed in" {
  with_server(() => {
    expect anonymous().post("/processors", `{"name":"Acme"}`).status() == 401
    expect add_named("/processors", "Acme").status() == 201
    expect add_named("/processors", "Acme").text_at("code") == "name_taken"
    expect add_named("/processors", " ").status() == 400
  })
}
