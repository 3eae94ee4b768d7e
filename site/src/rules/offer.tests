const small = Offer { supplier: "Small", commitment: 100, fee: 100.00, excess_price: 2.00 }
const medium = Offer { supplier: "Medium", commitment: 300, fee: 200.00, excess_price: 1.00 }
const large = Offer { supplier: "Large", commitment: 1000, fee: 400.00, excess_price: 0.50 }

test "only the traffic above the commitment is charged as excess" {
  expect [0, 100, 101, 250].map(rate => small.bill(rate * 300)) == [10_000, 10_000, 10_200, 40_000]
}

test "part of an Mbps is charged to the nearest cent" {
  offer = Offer { ..small, excess_price: 0.01 }
  expect [149, 150, 449, 450].map(over => offer.excess_cost(30_000 + over)) == [0, 1, 1, 2]
}

test "the excess is rounded once, from the exact price and the exact reading" {
  // At €0.0003, half a cent takes 16⅔ Mbps, which is 5,000 megabits.
  offer = Offer { ..small, excess_price: 0.0003 }
  expect [4999, 5000].map(over => offer.excess_cost(30_000 + over)) == [0, 1]
  expect Offer { ..small, excess_price: 999_999.9999 }.excess_cost(30_000 + 3_000_000_001)
    == 999_999_999_900_000 + 333_333
}

test "the cheapest commitment can be below the billed reading" {
  expect cheapest([large, small, medium], [120 * 300]) == 1
  expect cheapest([large, small, medium], [450 * 300]) == 2
  expect cheapest([large, small, medium], [501 * 300]) == 0
  expect lowest_total([large, small, medium], [450 * 300]) == 35_000
  expect lowest_total([], [450 * 300]) is none
}

test "a tie goes to the larger commitment, and then to the first" {
  expect cheapest([small, medium, medium], [150 * 300]) == 1
  expect cheapest([medium, small], [150 * 300]) == 0
}

test "the leeway ends where another offer costs less" {
  // Medium is cheapest from 150 to 500 Mbps.
  expect medium.leeway([small, medium, large], 400 * 300) == Leeway { down: 62, up: 25 }
  expect medium.leeway([medium], 400 * 300) == Leeway { down: 100, up: 100 }
}

test "the leeway ends before an offer that's only cheaper between two whole percents" {
  // Narrow is cheaper from just over 601 Mbps to just under 604, and 1% of 500 Mbps is 5.
  metered = Offer { supplier: "Metered", commitment: 0, fee: 0.00, excess_price: 1.00 }
  narrow = Offer { supplier: "Narrow", commitment: 603, fee: 601.00, excess_price: 3.00 }
  expect metered.leeway([metered, narrow], 500 * 300) == Leeway { down: 100, up: 20 }
  expect metered.leeway([metered, narrow], 1000 * 300) == Leeway { down: 39, up: 100 }
}

test "the leeway goes by the bills as they're rounded" {
  // Up to 1.5 Mbps, Metered's bill rounds to the cent that Flat costs.
  metered = Offer { supplier: "Metered", commitment: 0, fee: 0.00, excess_price: 0.01 }
  flat = Offer { supplier: "Flat", commitment: 0, fee: 0.01, excess_price: 0.00 }
  expect metered.leeway([metered, flat], 300) == Leeway { down: 100, up: 49 }
}

test "the leeway ends at the first cent between prices that differ by a hundredth of one" {
  // Each megabit costs a cent under both, until Dearer's extra reaches half a cent at 15,000.
  dearer = Offer { supplier: "Dearer", commitment: 0, fee: 0.00, excess_price: 3.0001 }
  offers = [dearer] + List.filled(19, Offer { ..dearer, excess_price: 3.00 })
  expect cheapest(offers, [14_999]) == 0 and cheapest(offers, [15_000]) == 1
  expect dearer.leeway(offers, 10_000) == Leeway { down: 100, up: 49 }
}

test "a total is the setup fee once, and each month's bill rounded by itself" {
  offer = Offer { ..small, excess_price: 0.01, setup_fee: 7.50 }
  expect offer.total([30_150, 30_150, 0]) == 750 + 10_001 + 10_001 + 10_000
}

test "the cheapest over a term needn't be the cheapest in any of its months" {
  offers = [small, medium, large]
  expect [100, 550].map(rate => cheapest(offers, [rate * 300])) == [0, 2]
  expect cheapest(offers, [100 * 300, 550 * 300]) == 1
  expect amount_owed(offers, [100 * 300, 550 * 300]) == 65_000
  expect amount_owed([], [100 * 300, 550 * 300]) == 650 * 300
}

test "the leeway counts setup fees" {
  // Small is now cheaper below 170 Mbps, and Large above 480.
  offers = [small, Offer { ..medium, setup_fee: 40.00 }, Offer { ..large, setup_fee: 20.00 }]
  expect offers[1].leeway(offers, 400 * 300) == Leeway { down: 57, up: 20 }
}
