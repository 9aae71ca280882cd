// Makes the next release. A survey gathers the candidates for every texture, and only then shares
// out the budget.
part proofs/update

import ./block { Block }
import ./borrowed
import ./budget { Choice, Offer, OverBudget }
import ./build { Build, Texture }
import ./candidates { Candidates, Standard }
import ./draft { Draft, Plan, Subject }
import ./fit { Fit }
import ./lenders { Finder }
import ./outcome { OutOfReach, Outcome }
import ./patch { Lenders }
import ./picture { Dimensions, Picture }
import ./shipment { Shipment }

pub type Survey {
  pub readonly previous: read Build,
  pub readonly standard: Standard,
  pub readonly finder: Finder?,  // This is none unless textures may borrow.

  // The new build, if every old block were kept. The two lists have an item for each of its blocks.
  pub readonly unedited: Build,
  pub readonly offers: List<Offer> = [],
  replacements: List<Replacements> = [],

  // This has an item for each texture.
  pub readonly plans: List<Plan> = [],

  // What has been added, for the claims to measure against.
  pub readonly subjects: ProofOnly<List<Subject>> = proof_only([]),
}
  claim @offers.size == @unedited.blocks.size and @replacements.size == @offers.size
  claim has_textures_for(@unedited, @subjects) and @plans.size == @subjects.size

  claim every i, subject in @subjects {
    subject.has_fair_lender(@previous) and subject.allows_plan(@previous, @standard, @plans[i])
  }

  claim every i, subject in @subjects {
    every at in 0..subject.block_count() {
      position = @unedited.textures[i].start + at
      found = @replacements[position].with_offer(@offers[position])
      subject.has_candidates(@previous, @standard, @plans[i], at, @unedited.blocks[position], found)
    }
  }

data Replacements { half: Block, fresh: Block }

pub data Release { build: Build, patch: List<u8>, outcomes: List<Outcome> }

pub fn Survey.new(previous: Build, standard: Standard, borrows: Bool = false) -> Survey {
  claim result.previous == previous and result.standard == standard and result.subjects.is_empty()
  claim (result.finder is not none) == borrows

  finder = if borrows { some(Finder(previous)) } else { none }
  Survey { previous, standard, finder, unedited: Build.new() }
}

// Textures have to be added in the order of their names.
pub fn Survey.add(edit self, name: Str, artwork: Picture) {
  claim @subjects
    == old @subjects + [Subject { name, picture: artwork, lender: @subjects.last()?.lender }]
  claim @previous == old @previous and @standard == old @standard
  claim (@finder is none) == (old @finder is none)

  // Nothing is borrowed unless that was asked for, or by a texture that players have.
  claim if @finder is none or @previous.find(name, artwork.dimensions) is not none {
    @subjects.last()?.lender is none
  }

  subject = Subject { name, picture: artwork, lender: @lender_for(name, artwork) }
  drafted = Draft(subject, @previous, @standard)
  @subjects = proof_only(@subjects + [subject])
  @unedited.add(name, artwork.dimensions, drafted.kept(@previous))
  record(drafted.found, edit @offers, edit @replacements)
  @plans.push(take drafted.plan)
}

fn Survey.lender_for(edit self, name: Str, artwork: Picture) -> Size? {
  if @previous.find(name, artwork.dimensions) is not none { return none }
  if edit @finder is some(finder) { finder.lender_for(name, artwork) } else { none }
}

fn record(found: [Candidates], edit offers: List<Offer>, edit replacements: List<Replacements>) {
  claim offers == old offers + found.map(options => options.offer)
  claim replacements
    == old replacements
      + found.map(options => Replacements { half: options.half, fresh: options.fresh })

  for options in found {
    offers.push(options.offer)
    replacements.push(Replacements { half: options.half, fresh: options.fresh })
  }
}

// The patch is padded to a multiple of the sector size, and its padding counts against `max_bytes`.
pub fn Survey.release(self, max_bytes: Int, sector_size: Size = 1) -> Release
    fails OutOfReach | OverBudget {
  require max_bytes >= 0, sector_size > 0

  // These two are checked on every call. `patch.only_zeros_may_follow` proves that the second
  // check passes.
  claim if succeeds { result.patch.size <= max_bytes }
  claim if succeeds { patch.apply(@previous, result.patch) == result.build }

  // The file is a multiple of the sector size, and holds just the patch and the fewest zeros for
  // that.
  claim if succeeds { result.patch.size % sector_size == 0 }
  claim if succeeds {
    any lenders: Lenders {
      (every _, lender in lenders { lender < @previous.textures.size })
        and patch.pads(result.patch, patch.between(@previous, result.build, lenders), sector_size)
    }
  }

  // The build has just the textures that were added. Each meets the standard, borrows only if
  // that's cheaper, and has its busy blocks counted in the report.
  claim if succeeds { @is_met_by(result.build, result.outcomes, @subjects.size) }

  // A release is refused for just two reasons.
  claim (fails OutOfReach { .. }) == (not @standard.allows_busy and @has_busy_block())
  claim if not fails OutOfReach { .. } {
    price = patch.overhead(@previous, @unedited, lenders_of(@plans)) + budget.least_price(@offers)
    least = (price + sector_size - 1) / sector_size * sector_size
    if least <= max_bytes { succeeds } else { fails OverBudget { needed } and needed == least }
  }

  proof only_busy_blocks_are_out_of_reach(self)
  if outcome.out_of_reach(self) is some(refusal) { fail refusal }

  overhead = patch.overhead(@previous, @unedited, lenders_of(@plans))
  usable = max_bytes - max_bytes % sector_size
  choices = budget.choose(@offers, usable - overhead) catch refusal {
    fail OverBudget { needed: (overhead + refusal.needed).round_up(sector_size) }
  }

  (next, outcomes) = @ship(choices)
  var lenders = Map<Size, Size>()
  for i, made in outcomes {
    if made.fate is :borrowed(lender, _) { lenders[i] = lender }
  }

  var file = patch.between(@previous, next, lenders)
  patch.pad(edit file, sector_size)

  // A bad patch would reach every player, so the real bytes are checked each time.
  if file.size > max_bytes { panic("the patch costs more than its choices did") }
  patched = patch.apply(@previous, file) catch _ { panic("the patch doesn't apply") }
  if patched != next { panic("the patch doesn't give the new build") }

  Release { build: next, patch: file, outcomes }
}

fn lenders_of(plans: [Plan]) -> Lenders {
  var lenders = Map<Size, Size>()
  for i, plan in plans {
    if plan is :borrow(loan) { lenders[i] = loan.lender }
  }

  lenders
}

// Returns the build that these choices give, and what became of each of its textures.
fn Survey.ship(self, choices: [Choice]) -> (Build, List<Outcome>) {
  proved require budget.are_good(@offers, choices)

  claim @is_met_by(result.0, result.1, @subjects.size)

  var next = Build.new(), outcomes = List<Outcome>()
  for i, texture in @unedited.textures {
    invariant @is_met_by(next, outcomes, i)

    shipped = Shipment(self, i, choices)
    next.add(texture.name, texture.dimensions, shipped.blocks)
    outcomes.push(Outcome(texture, shipped, @standard.floor))
  }

  (next, outcomes)
}

// Returns the block that a choice stands for, at one position of the build.
pub fn Survey.block_for(self, position: Size, choice: Choice) -> Block {
  require position < @offers.size

  match choice {
    :keep => @unedited.blocks[position]
    :half => @replacements[position].half
    :fresh => @replacements[position].fresh
  }
}

// ## A release, as the claims describe it

spec fn has_textures_for(release: Build, subjects: [Subject]) -> Bool {
  release.textures.size == subjects.size and every i, subject in subjects {
    texture = release.textures[i]
    texture.name == subject.name and texture.dimensions == subject.picture.dimensions
  }
}

// Whether the build and the report are right for the first `count` textures, and have no others.
spec fn Survey.is_met_by(self, next: Build, outcomes: [Outcome], count: Int) -> Bool {
  require 0 <= count <= @subjects.size

  has_textures_for(next, @subjects[..count])
    and outcomes.size == count
    and every i, made in outcomes {
      (subject, blocks) = (@subjects[i], next.blocks_of(next.textures[i]))
      shipment.meets_standard(subject, @previous, @standard, made.fate, blocks)
        and shipment.is_cheaper_if_borrowed(subject, @previous, made.fate, blocks)
        and made.name == subject.name
        and made.below_floor == subject.busy_count(@previous, @standard)
    }
}

spec fn Survey.has_busy_block(self) -> Bool {
  any subject in @subjects {
    any at in 0..subject.block_count() { subject.is_busy(@previous, @standard, at) }
  }
}

spec fn Replacements.with_offer(self, offer: Offer) -> Candidates {
  Candidates { offer, half: @half, fresh: @fresh }
}
