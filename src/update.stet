// Makes the next release from a survey: shares out the budget, and makes and checks the patch.
import ./budget { Choice, OverBudget }
import ./build { Build }
import ./outcome { OutOfReach, Outcome }
import ./patch { Lenders }
import ./shipment { Shipment }
import ./survey { Survey, has_textures_for, only_busy_blocks_are_out_of_reach }

pub data Release { build: Build, patch: List<u8>, outcomes: List<Outcome> }

// The patch is padded to a multiple of the sector size, and its padding counts against `max_bytes`.
pub fn release(survey: Survey, max_bytes: Int, sector_size: Size = 1) -> Release
    fails OutOfReach | OverBudget {
  require max_bytes >= 0, sector_size > 0

  // These two are checked on every call. `patch.only_zeros_may_follow` proves that the second
  // check passes.
  claim if succeeds { result.patch.size <= max_bytes }
  claim if succeeds { patch.apply(survey.previous, result.patch) == result.build }

  // The file holds just the patch, and the fewest zeros that fill its last sector.
  claim if succeeds { result.patch.size % sector_size == 0 }
  claim if succeeds {
    any lenders: Lenders {
      (every _, lender in lenders { lender < survey.previous.textures.size })
        and patch.pads(
          result.patch,
          patch.between(survey.previous, result.build, lenders),
          sector_size,
        )
    }
  }

  // The build has just the textures that were added. Each meets the standard, borrows only if
  // that's cheaper, and has its busy blocks counted in the report.
  claim if succeeds {
    is_right_for(survey, result.build, result.outcomes, survey.subjects.size)
  }

  // A release is refused for just two reasons.
  claim (fails OutOfReach { .. }) == (not survey.standard.allows_busy and survey.has_busy_block())
  claim if not fails OutOfReach { .. } {
    price = patch.overhead(survey.previous, survey.unedited, survey.possible_lenders())
      + budget.least_price(survey.offers)
    least = (price + sector_size - 1) / sector_size * sector_size
    if least <= max_bytes { succeeds } else { fails OverBudget { needed } and needed == least }
  }

  proof only_busy_blocks_are_out_of_reach(survey)
  if outcome.out_of_reach(survey) is some(refusal) { fail refusal }

  overhead = patch.overhead(survey.previous, survey.unedited, survey.possible_lenders())
  usable = max_bytes - max_bytes % sector_size
  choices = budget.choose(survey.offers, usable - overhead) catch refusal {
    fail OverBudget { needed: (overhead + refusal.needed).round_up(sector_size) }
  }

  (next, outcomes) = ship(survey, choices)
  file = checked_patch(survey.previous, next, lenders_in(outcomes), max_bytes, sector_size)
  Release { build: next, patch: file, outcomes }
}

// Returns the build that these choices give, and what became of each of its textures.
fn ship(survey: Survey, choices: [Choice]) -> (Build, List<Outcome>) {
  proved require budget.are_good(survey.offers, choices)

  claim is_right_for(survey, result.0, result.1, survey.subjects.size)

  var next = Build.new(), outcomes = List<Outcome>()
  for i, texture in survey.unedited.textures {
    invariant is_right_for(survey, next, outcomes, i)

    shipped = Shipment(survey, i, choices)
    proof shipment.only_busy_blocks_are_below(survey, i, shipped)
    next.add(texture.name, texture.dimensions, shipped.blocks)
    outcomes.push(Outcome(texture, shipped, survey.standard.floor))
  }

  (next, outcomes)
}

fn lenders_in(outcomes: [Outcome]) -> Lenders {
  var lenders = Map<Size, Size>()
  for i, made in outcomes {
    if made.fate is :borrowed(lender, _) { lenders[i] = lender }
  }

  lenders
}

// A bad patch would reach every player, so the real bytes are checked each time.
fn checked_patch(
  previous: Build,
  next: Build,
  lenders: Lenders,
  max_bytes: Int,
  sector_size: Size,
) -> List<u8> {
  require sector_size > 0

  var file = patch.between(previous, next, lenders)
  patch.pad(edit file, sector_size)

  if file.size > max_bytes { panic("the patch costs more than its choices did") }
  patched = patch.apply(previous, file) catch _ { panic("the patch doesn't apply") }
  if patched != next { panic("the patch doesn't give the new build") }
  file
}

// ## A release, as the claims describe it

// Whether the build and the report are right for the first `count` textures, and have no others.
spec fn is_right_for(survey: Survey, next: Build, outcomes: [Outcome], count: Int) -> Bool {
  require 0 <= count <= survey.subjects.size

  has_textures_for(next, survey.subjects[..count])
    and outcomes.size == count
    and every i, made in outcomes {
      (subject, blocks) = (survey.subjects[i], next.blocks_of(next.textures[i]))
      shipment.meets_standard(subject, survey.previous, survey.standard, made.fate, blocks)
        and shipment.is_cheaper_if_borrowed(subject, survey.previous, made.fate, blocks)
        and made.name == subject.name
        and made.below_floor == subject.busy_count(survey.previous, survey.standard)
    }
}
