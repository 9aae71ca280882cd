fn optional(keep: SquaredError, half: SquaredError, fresh: SquaredError) -> Offer {
  Offer { keep, half, fresh, limit: tile.max_error }
}

test "gains are exact" {
  difference = each(Choice.all).price - each(Choice.all).price
  expect difference == 0 or gain_scale % difference == 0
}

test "the budget goes where error falls most for each byte" {
  offers = [optional(100, 90, 0), optional(900, 100, 90), optional(50, 50, 50)]
  expect choose(offers, 9) == [:keep, :keep, :keep]
  expect choose(offers, 10) == [:keep, :half, :keep]
  expect choose(offers, 27) == [:keep, :fresh, :keep]
  expect choose(offers, 28) == [:fresh, :half, :keep]
  expect choose(offers, each(36, Int.max_value())) == [:fresh, :fresh, :keep]
}

test "the floor comes before a better bargain" {
  offers = [optional(9000, 0, 0), Offer { keep: 11, half: 11, fresh: 10, limit: 10 }]
  expect choose(offers, 18) == [:keep, :fresh]
  expect choose(offers, 17) fails OverBudget { needed: 18 }
}

test "a tie goes to the earlier block, and to the cheaper choice" {
  expect choose([optional(5, 0, 0); 3], 20) == [:half, :half, :keep]
  expect choose([optional(5, 0, 0)], 100) == [:half]
}

test "with no blocks, only a negative budget is too small" {
  expect choose([], 0) == []
  expect choose([], -1) fails OverBudget { needed: 0 }
}

data Outcome { price: Int, error: Int }

// Returns the outcome of every plan that keeps each block within its limit.
fn every_outcome(offers: [Offer]) -> List<Outcome> {
  var outcomes: List<Outcome> = [Outcome { price: 0, error: 0 }]
  for offer in offers {
    options = [(0, offer.keep), (10, offer.half), (18, offer.fresh)]
    allowed = options.filter(((_, error)) => error <= offer.limit)
    outcomes = outcomes.flat_map(so_far => allowed.map(((price, error)) => {
      Outcome { price: so_far.price + price, error: so_far.error + error }
    }))
  }

  outcomes
}

type SmallBudget = Int where 0 <= it <= 100

test "a plan is compared with every other" (errors: [(u8, u8, u8, u8); 5], budget: SmallBudget) {
  offers = errors.map(((keep, half, fresh, slack)) => {
    Offer { keep, half, fresh, limit: u32(min(keep, min(half, fresh))) + slack }
  })

  outcomes = every_outcome(offers)
  choices = choose(offers, budget) catch refusal {
    expect refusal.needed > budget
    expect outcomes.map(outcome => outcome.price).min() == refusal.needed
    return
  }

  var found = Outcome { price: 0, error: 0 }
  for position, choice in choices {
    found.price += choice.price
    found.error += offers[position].error(choice)
  }

  // Only the last few bytes, which can't buy a fresh block, might have been spent better.
  expect found.price <= budget and outcomes.has(found)
  expect outcomes.all(other => other.price > budget - 17 or other.error >= found.error)
}
