import server/scenarios
import ./scene { admin, agree, bread, cheese, content, pizza, with_catalog }

with scenarios

test "an agreement is added, replaced and deleted by its first day" {
  with_catalog(() => {
    expect agree(pizza, "2027-02-01", [content(cheese, "4", "2")]).status() == 204
    expect agree(pizza, "2027-02-01", [content(cheese, "4.125", "1.9")]).status() == 204
    expect agree(pizza, "2027-07-01", []).status() == 204
    listed = admin().get("/products/{pizza}/agreements")
    expect listed.int_at("items.size") == 3 and listed.int_at("items.2.contents.size") == 0
    expect listed.json_at("items.1.contents.0") == content(cheese, "4.1250", "1.9000")

    expect admin().delete("/products/{pizza}/agreements/2027-02-01").status() == 204
    expect admin().delete("/products/{pizza}/agreements/2027-02-01").status() == 404
    expect admin().get("/products/{pizza}/agreements").int_at("items.size") == 2
    expect admin().get("/products/{bread}/agreements").int_at("items.size") == 0
  })
}

test "an agreement that makes no sense is refused" {
  with_catalog(() => {
    good = content(cheese, "4", "2")
    expect agree(99, "2027-02-01", [good]).status() == 404
    expect agree(pizza, "0027-02-01", [good]).status() == 404
    expect agree(pizza, "2027-02-01", [good, good]).text_at("code") == "listed_twice"
    expect agree(pizza, "2027-02-01", [content(99, "4", "2")]).text_at("code")
      == "unknown_ingredient"
    for (pounds, price) in [("0", "2"), ("4", "-1"), ("4.00001", "2"), ("1001", "2")] {
      expect agree(pizza, "2027-02-01", [content(cheese, pounds, price)]).status() == 400
    }
  })
}
