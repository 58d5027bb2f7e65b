import server/scenarios
import ./scene { added, admin, cheese, post_donation, with_catalog }

with scenarios

test "a donation is recorded once, and can be deleted" {
  with_catalog(() => {
    id = added(post_donation("D-1", "2027-03-01", cheese, "400.5"))
    expect post_donation("d-1 ", "2027-02-01", cheese, "400").text_at("code") == "already_recorded"
    expect admin().get("/donations").json_at("items.0.pounds") == "400.5000"
    expect admin().delete("/donations/{id}").status() == 204
    expect admin().delete("/donations/{id}").status() == 404
  })
}

test "a donation that makes no sense is refused" {
  with_catalog(() => {
    expect post_donation("D-1", "2027-03-02", cheese, "1").text_at("code") == "future_day"
    expect post_donation("D-1", "2027-02-01", 99, "1").text_at("code") == "unknown_ingredient"
    expect post_donation("D-1", "2027-02-01", cheese, "1", 99).text_at("code")
      == "unknown_processor"
    expect post_donation("D-1", "2027-02-01", cheese, "-1").status() == 400
    expect post_donation("D-1", "0027-02-01", cheese, "1").status() == 400
  })
}
