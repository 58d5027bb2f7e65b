import server/scenarios
import ./scene { acme, admin, cheese, patty, pizza, reported, send_report, with_catalog }

with scenarios

test "a processor has one report for each month" {
  with_catalog(() => {
    expect send_report("2027-02", [reported(pizza, 1, [(cheese, 5)])]).status() == 204
    expect send_report("2027-02", [], [(cheese, 0)]).status() == 204
    expect admin().get("/reports").json_at("items") == `[{"processor_id":1,"month":"2027-02"}]`
    expect admin().delete("/reports/{acme}/2027-02").status() == 204
    expect admin().delete("/reports/{acme}/2027-02").status() == 404
  })
}

test "a report that makes no sense is refused" {
  with_catalog(() => {
    line = reported(pizza, 1, [(cheese, 5)])
    twice = [(cheese, 1), (cheese, 2)]
    expect send_report("2027-04", [line]).text_at("code") == "future_day"
    expect send_report("2027-02", [line, line]).text_at("code") == "listed_twice"
    expect send_report("2027-02", [line], twice).text_at("code") == "listed_twice"
    expect send_report("2027-02", [reported(pizza, 1, twice)]).text_at("code") == "listed_twice"
    expect send_report("2027-02", [reported(patty, 1, [])]).text_at("code") == "wrong_processor"
    expect send_report("2027-02", [line], [(99, 1)]).text_at("code") == "unknown_ingredient"
  })
}
