fn date(text: Str) -> Date { Date.read(text) else panic("that's a date") }

const pizza = 1
const cheese = 7

fn with_cheese(starts_on: Str, pounds_per_case: CaseWeight) -> Agreement {
  contents: List<Content> = [Content { ingredient_id: cheese, pounds_per_case, price_per_pound: 2 }]
  Agreement { starts_on: date(starts_on), contents }
}

fn history() -> Agreements {
  var agreements = Agreements {}
  agreements.by_product[pizza] = [
    with_cheese("2027-02-01", 4),
    Agreement { starts_on: date("2027-07-01"), contents: [] },
    with_cheese("2026-07-01", 5),
  ]
  agreements
}

fn cheese_on(day: Str) -> CaseWeight? { history().terms(pizza, cheese, date(day))?.pounds_per_case }

test "an agreement holds from its first day until the next one starts" {
  expect cheese_on("2026-06-30") is none
  expect cheese_on("2026-07-01") == 5 and cheese_on("2027-01-31") == 5
  expect cheese_on("2027-02-01") == 4 and cheese_on("2027-06-30") == 4
  expect cheese_on("2027-07-01") is none and cheese_on("9999-12-31") is none
}

test "another product or ingredient has no terms" {
  expect history().terms(pizza + 1, cheese, date("2027-03-01")) is none
  expect history().terms(pizza, cheese + 1, date("2027-03-01")) is none
}
