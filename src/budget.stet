// Decides which blocks to send. It sees only errors and prices, and never pixels.
import parallel
import ./edits
import ./tile { SquaredError }

pub table Choice | price: Size {
  keep           | 0
  half           | edits.half_price
  fresh          | edits.fresh_price
}

// One block's error after each choice, and the most error that it may ship with.
pub data Offer { keep: SquaredError, half: SquaredError, fresh: SquaredError, limit: SquaredError }

// `needed` is the smallest budget that would do.
pub data OverBudget { needed: Int }

// `gain` is how far error falls for each `gain_scale` bytes that the upgrade costs.
data Upgrade { position: Size, gain: u32, choice: Choice }

// Every difference between two prices divides this, so gains are exact.
const gain_scale = 360

pub fn Offer.error(self, choice: Choice) -> SquaredError {
  match choice {
    :keep => @keep
    :half => @half
    :fresh => @fresh
  }
}

pub fn Offer.least_error(self) -> SquaredError { min(@keep, min(@half, @fresh)) }

pub fn Offer.is_reachable(self) -> Bool { @least_error() <= @limit }

// Brings every block within its limit as cheaply as possible, and spends what's left of the budget
// where error falls most for each byte.
pub fn choose(offers: [Offer], budget: Int) -> List<Choice> fails OverBudget {
  require offers.all(offer => offer.is_reachable())

  claim if succeeds { price_of(result) <= budget and meets_limits(offers, result) }

  // Nobody downloads a block that's no better than the one they have.
  claim if succeeds {
    every position, choice in result {
      choice is :keep or offers[position].error(choice) < offers[position].keep
    }
  }

  // `no_plan_is_cheaper` shows that this refuses only what can't be done.
  claim if least_price(offers) <= budget {
    succeeds
  } else {
    fails OverBudget { needed } and needed == least_price(offers)
  }

  var choices = offers.map(cheapest_choice)
  price = choices.sum(choice => choice.price)
  if price > budget { fail OverBudget { needed: price } }

  spend(budget - price, offers, ranked_upgrades(offers, choices), edit choices)
  choices
}

// Returns the least that would bring these blocks within their limits.
pub fn floor_price(offers: [Offer]) -> Int {
  claim result == least_price(offers)

  offers.map(cheapest_choice).sum(choice => choice.price)
}

pub proof fn no_plan_is_cheaper(offers: [Offer], plan: [Choice]) {
  require meets_limits(offers, plan)

  claim least_price(offers) <= price_of(plan)
}

pub spec fn price_of(plan: [Choice]) -> Int { plan.sum(choice => choice.price) }

pub spec fn least_price(offers: [Offer]) -> Int { price_of(offers.map(cheapest_choice)) }

pub spec fn meets_limits(offers: [Offer], plan: [Choice]) -> Bool {
  plan.size == offers.size
    and every position, offer in offers { offer.error(plan[position]) <= offer.limit }
}

// Whether the choice is within the limit, and sends nothing that's no better than the old block.
pub spec fn Offer.is_good(self, choice: Choice) -> Bool {
  @error(choice) <= @limit and (choice is :keep or @error(choice) < @keep)
}

pub spec fn are_good(offers: [Offer], choices: [Choice]) -> Bool {
  choices.size == offers.size
    and every position, offer in offers { offer.is_good(choices[position]) }
}

fn cheapest_choice(offer: Offer) -> Choice {
  if offer.keep <= offer.limit { :keep } else if offer.half <= offer.limit { :half } else { :fresh }
}

// Buys each upgrade that helps and still fits. A bad ranking could only waste the spare bytes.
fn spend(spare: Int, offers: [Offer], upgrades: [Upgrade], edit choices: [Choice]) {
  require spare >= 0, choices.size == offers.size

  claim price_of(choices) <= price_of(old choices) + spare
  claim only_improves(offers, old choices, choices)

  var left = spare
  for upgrade in upgrades {
    invariant left >= 0 and price_of(choices) + left == price_of(old choices) + spare

    (offer, current) = (offers[upgrade.position], choices[upgrade.position])
    extra = upgrade.choice.price - current.price
    if extra <= left and offer.error(upgrade.choice) < offer.error(current) {
      choices[upgrade.position] = upgrade.choice
      left -= extra
    }
  }
}

spec fn only_improves(offers: [Offer], before: [Choice], after: [Choice]) -> Bool {
  every position, offer in offers {
    after[position] == before[position]
      or offer.error(after[position]) < offer.error(before[position])
  }
}

// Returns the best value first. The sort is stable, so ties go to the earlier block.
fn ranked_upgrades(offers: [Offer], choices: [Choice]) -> List<Upgrade> {
  var upgrades = List<Upgrade>()
  for position, offer in offers {
    half_gain = gain(offer, choices[position], :half)
    var fresh_gain = gain(offer, choices[position], :fresh)

    // If the half is bought first, the fresh block is only worth what it adds to that.
    if half_gain > 0 and half_gain >= fresh_gain { fresh_gain = gain(offer, :half, :fresh) }

    if half_gain > 0 {
      upgrades.push(Upgrade { position, gain: half_gain, choice: :half })
    }

    if fresh_gain > 0 {
      upgrades.push(Upgrade { position, gain: fresh_gain, choice: :fresh })
    }
  }

  parallel.sort_by_int(edit upgrades, upgrade => -Int(upgrade.gain))
  upgrades
}

// Returns 0 unless `to` is both dearer and better than `from`.
fn gain(offer: Offer, from: Choice, to: Choice) -> u32 {
  if to.price <= from.price or offer.error(to) >= offer.error(from) { return 0 }
  (offer.error(from) - offer.error(to)) * gain_scale / u32(to.price - from.price)
}
