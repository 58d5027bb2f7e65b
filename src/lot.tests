// 2.5 lb at $1.9990 is $4.9975, so a case's discount is $5.00.
const pizza = Terms { pounds_per_case: 2.5, price_per_pound: 1.999 }

test "each case's discount is rounded by itself" {
  lot = Lot.drawn(pizza, 100, 1_000)
  expect lot.pounds == 250 and lot.discount() == 500
}

test "the last credited case takes what is left of the balance" {
  lot = Lot.drawn(pizza, 10, 6)
  expect lot.pounds == 6 and lot.discount() == 12
}

test "half a cent rounds up" {
  expect Terms { pounds_per_case: 0.5, price_per_pound: 0.01 }.case_discount() == 0.01
  expect Terms { pounds_per_case: 0.4999, price_per_pound: 0.01 }.case_discount() == 0
}

test "cases that carried nothing go back first" {
  lot = Lot.drawn(pizza, 10, 6)
  expect lot.without(7).pounds == 6
  expect lot.without(8).pounds == 5 and lot.without(8).discount() == 10
  expect lot.without(10).pounds == 0 and lot.without(10).discount() == 0
}

test "the largest lot's discount fits" {
  dearest = Terms { pounds_per_case: 1_000, price_per_pound: 1_000 }
  expect Lot.drawn(dearest, 100_000, 100_000_000).discount() == 100_000_000_000
}
