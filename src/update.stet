// Makes the next release. A survey gathers the candidates for every texture, and only then shares
// out the budget.
part proofs/update

import ./block { Block }
import ./borrowed
import ./budget { Choice, Offer, OverBudget }
import ./build { Build, Texture }
import ./candidates { Candidates, Standard }
import ./draft { Draft, Plan, Subject }
import ./fit { Fit }
import ./lenders { Finder }
import ./patch { Lenders }
import ./picture { Dimensions, Picture }
import ./quality { Summary }
import ./tile { SquaredError }

pub type Survey {
  pub readonly previous: read Build,
  pub readonly standard: Standard,
  pub readonly finder: Finder?,  // This is none unless textures may borrow.

  // The new build, if every old block were kept. The two lists have an item for each of its blocks.
  unedited: Build,
  offers: List<Offer> = [],
  replacements: List<Replacements> = [],

  // This has an item for each texture.
  plans: List<Plan> = [],

  // What has been added, for the claims to measure against.
  pub readonly subjects: ProofOnly<List<Subject>> = proof_only([]),
}
  claim @offers.size == @unedited.blocks.size and @replacements.size == @offers.size
  claim has_textures_for(@unedited, @subjects) and @plans.size == @subjects.size

  claim every i, subject in @subjects {
    subject.has_fair_lender(@previous) and subject.allows_plan(@previous, @standard, @plans[i])
  }

  claim every i, subject in @subjects {
    every at in 0..subject.block_count() {
      position = @unedited.textures[i].start + at
      found = @replacements[position].with_offer(@offers[position], @unedited.blocks[position])
      subject.has_candidates(@previous, @standard, @plans[i], at, found)
    }
  }

data Replacements { half: Block, fresh: Block }

pub data Release { build: Build, patch: List<u8>, outcomes: List<Outcome> }

// What became of one texture. The numbers count its blocks, but only `below_floor` does if it's
// new.
pub data Outcome {
  name: Text,
  is_new: Bool,
  lender: Text?,
  kept: Size,
  halves: Size,
  fresh: Size,
  below_floor: Size,
  quality: Summary,
}

// No candidate for these blocks meets the floor. `texture` is the one that has the worst of them.
pub data OutOfReach { block_count: Size, texture: Text, best: Summary }

pub fn Survey.new(previous: Build, standard: Standard, borrows: Bool = false) -> Survey {
  claim result.previous == previous and result.standard == standard and result.subjects.is_empty()
  claim (result.finder is not none) == borrows

  finder = if borrows { some(Finder(previous)) } else { none }
  Survey { previous, standard, finder, unedited: Build.new() }
}

// Textures have to be added in the order of their names.
pub fn Survey.add(edit self, name: Str, artwork: Picture) {
  claim @subjects
    == old @subjects + [Subject { name, picture: artwork, lender: @subjects.last()?.lender }]
  claim @previous == old @previous and @standard == old @standard
  claim (@finder is none) == (old @finder is none)

  // Nothing is borrowed unless that was asked for, or by a texture that players have.
  claim if @finder is none or @previous.find(name, artwork.dimensions) is not none {
    @subjects.last()?.lender is none
  }

  subject = Subject { name, picture: artwork, lender: @lender_for(name, artwork) }
  Draft { plan, blocks } = Draft(subject, @previous, @standard)
  @subjects = proof_only(@subjects + [subject])
  @plans.push(plan)
  @unedited.add(name, artwork.dimensions, blocks.map(found => found.kept))
  record(blocks, edit @offers, edit @replacements)
}

fn Survey.lender_for(edit self, name: Str, artwork: Picture) -> Size? {
  if @previous.find(name, artwork.dimensions) is not none { return none }
  if edit @finder is some(finder) { finder.lender_for(name, artwork) } else { none }
}

fn record(found: [Candidates], edit offers: List<Offer>, edit replacements: List<Replacements>) {
  claim offers == old offers + found.map(options => options.offer)
  claim replacements
    == old replacements
      + found.map(options => Replacements { half: options.half, fresh: options.fresh })

  for options in found {
    offers.push(options.offer)
    replacements.push(Replacements { half: options.half, fresh: options.fresh })
  }
}

// The patch is padded to a multiple of the sector size, and its padding counts against `max_bytes`.
pub fn Survey.release(self, max_bytes: Int, sector_size: Size = 1) -> Release
    fails OutOfReach | OverBudget {
  require max_bytes >= 0, sector_size > 0

  // These two are checked on every call. `patch.only_zeros_may_follow` proves that the second
  // check passes.
  claim if succeeds { result.patch.size <= max_bytes }
  claim if succeeds { patch.apply(@previous, result.patch) == result.build }

  // The file is a multiple of the sector size, and holds just the patch and the fewest zeros for
  // that.
  claim if succeeds { result.patch.size % sector_size == 0 }
  claim if succeeds {
    any lenders: Lenders {
      (every _, lender in lenders { lender < @previous.textures.size })
        and patch.pads(result.patch, patch.between(@previous, result.build, lenders), sector_size)
    }
  }

  // The build has just the textures that were added, and each of their blocks meets the standard.
  claim if succeeds {
    has_textures_for(result.build, @subjects) and @is_met_by(result.build, result.outcomes)
  }

  // A texture borrows only if its edits, and naming its lender, cost less than the blocks it's
  // lent.
  claim if succeeds {
    every i, subject in @subjects {
      if subject.lender is not none and not result.outcomes[i].is_new {
        blocks = result.build.blocks_of(result.build.textures[i])
        subject.price_of_edits(@previous, blocks) + 2 < subject.lent_bytes(@previous)
      }
    }
  }

  // A release is refused for just two reasons, and the report owns up to every busy block.
  claim (fails OutOfReach { .. }) == (not @standard.allows_busy and @has_busy_block())
  claim if not fails OutOfReach { .. } {
    price = patch.overhead(@previous, @unedited, lenders_of(@plans)) + budget.least_price(@offers)
    least = (price + sector_size - 1) / sector_size * sector_size
    if least <= max_bytes { succeeds } else { fails OverBudget { needed } and needed == least }
  }

  claim if succeeds {
    result.outcomes.size == @subjects.size and every i, subject in @subjects {
      result.outcomes[i].name == subject.name
        and result.outcomes[i].below_floor == @busy_count(subject)
    }
  }

  proof only_busy_blocks_are_out_of_reach(self)
  if @out_of_reach() is some(refusal) { fail refusal }

  overhead = patch.overhead(@previous, @unedited, lenders_of(@plans))
  usable = max_bytes - max_bytes % sector_size
  choices = budget.choose(@offers, usable - overhead) catch refusal {
    fail OverBudget { needed: (overhead + refusal.needed).round_up(sector_size) }
  }

  next = @build_with(choices)
  lenders = lenders_of(@plans).filter((i, _) => @sent_whole(i, choices) is none)
  var file = patch.between(@previous, next, lenders)
  patch.pad(edit file, sector_size)

  // A bad patch would reach every player, so the real bytes are checked each time.
  if file.size > max_bytes { panic("the patch costs more than its choices did") }
  patched = patch.apply(@previous, file) catch _ { panic("the patch doesn't apply") }
  if patched != next { panic("the patch doesn't give the new build") }

  outcomes = List.filled_by(next.textures.size, i => @outcome(i, choices))
  proof good_choices_meet_the_standard(self, choices, next, outcomes)
  prove every i, subject in @subjects { outcomes[i].below_floor == @busy_count(subject) } by {
    only_busy_blocks_are_below_the_floor(self, choices, i)
  }

  prove every i, subject in @subjects {
    if subject.lender is not none and not outcomes[i].is_new {
      subject.price_of_edits(@previous, next.blocks_of(next.textures[i])) + 2
        < subject.lent_bytes(@previous)
    }
  } by {
    borrowing_is_cheaper(self, choices, next, i)
  }

  Release { build: next, patch: file, outcomes }
}

fn lenders_of(plans: [Plan]) -> Lenders {
  var lenders = Map<Size, Size>()
  for i, plan in plans {
    if plan is :borrow(loan) { lenders[i] = loan.lender }
  }

  lenders
}

// Returns the blocks to send if these choices cost a texture all that its loan saves.
fn Survey.sent_whole(self, i: Size, choices: [Choice]) -> [Fit]? {
  require i < @plans.size, choices.size == @offers.size

  :borrow(loan) = @plans[i] else return none
  texture = @unedited.textures[i]
  price = choices[texture.start..texture.end].sum(choice => choice.price)
  if loan.is_worthwhile(price) { none } else { loan.best[..] }
}

fn Survey.out_of_reach(self) -> OutOfReach? {
  claim (result is none) == @offers.all(offer => offer.is_reachable())

  block_count = @offers.count(offer => not offer.is_reachable())
  if block_count == 0 { return none }

  refusals = @unedited.textures.map(texture => {
    best = quality.summarize(texture.dimensions, at => @offers[texture.start + at].least_error())
    OutOfReach { block_count, texture: texture.name, best }
  })

  refusals.min_by(refusal => refusal.best.worst_block)
}

fn Survey.build_with(self, choices: [Choice]) -> Build {
  require choices.size == @offers.size

  claim @gives(choices, result, @plans.size)

  var next = copy @unedited
  next.edit_blocks((edit blocks) => {
    for position, choice in choices {
      match choice {
        :keep => {}
        :half => blocks[position] = @replacements[position].half
        :fresh => blocks[position] = @replacements[position].fresh
      }
    }
  })

  // Spare budget may have made a texture as dear as it would be whole.
  for i in 0..@plans.size {
    invariant @gives(choices, next, i)

    if @sent_whole(i, choices) is some(best) {
      next.replace_blocks(i, best.map(found => found.block))
    }
  }

  next
}

fn Survey.outcome(self, i: Size, all_choices: [Choice]) -> Outcome {
  require i < @plans.size, all_choices.size == @offers.size

  claim @describes(i, all_choices, result)

  texture = @unedited.textures[i]
  (dimensions, choices) = (texture.dimensions, all_choices[texture.start..texture.end])
  errors = @errors_after(i, all_choices)
  var below_floor: Size = 0
  for at, error in errors {
    invariant below_floor
      == range_list(0, at).count(done => @is_below_floor(dimensions, errors, done))

    if error > @standard.floor.limit(dimensions.pixels_in(at)) { below_floor += 1 }
  }

  // The layout carries the blocks that are beyond a lender, so the budget took them as kept.
  var lender: Text? = none, beyond = 0
  if @plans[i] is :borrow(loan) and @sent_whole(i, all_choices) is none {
    lent = @previous.textures[loan.lender]
    (lender, beyond) = (lent.name, choices.size - dimensions.blocks_shared_with(lent.dimensions))
  }

  Outcome {
    name: texture.name,
    is_new: lender is none and @previous.find(texture.name, dimensions) is none,
    lender,
    kept: choices.count(choice => choice is :keep) - beyond,
    halves: choices.count(choice => choice is :half),
    fresh: choices.count(choice => choice is :fresh) + beyond,
    below_floor,
    quality: quality.summarize(dimensions, at => errors[at]),
  }
}

// Returns the error that each of a texture's blocks ships with.
fn Survey.errors_after(self, i: Size, choices: [Choice]) -> List<SquaredError> {
  require i < @plans.size, choices.size == @offers.size

  if @sent_whole(i, choices) is some(best) { return best.map(found => found.error) }
  (start, end) = (@unedited.textures[i].start, @unedited.textures[i].end)
  List.filled_by(end - start, at => @offers[start + at].error(choices[start + at]))
}

// ## A release, as the claims describe it

spec fn has_textures_for(release: Build, subjects: [Subject]) -> Bool {
  release.textures.size == subjects.size and every i, subject in subjects {
    texture = release.textures[i]
    texture.name == subject.name and texture.dimensions == subject.picture.dimensions
  }
}

spec fn Survey.is_met_by(self, release: Build, outcomes: [Outcome]) -> Bool {
  require has_textures_for(release, @subjects)

  outcomes.size == @subjects.size and every i, subject in @subjects {
    every at in 0..subject.block_count() {
      shipped = release.blocks[release.textures[i].start + at]
      (artwork, had) = (subject.picture.tile(at), subject.old_block(@previous, at))
      @standard.allows(artwork, had, shipped)
        and if outcomes[i].is_new {
          candidates.is_as_good_as_fresh(artwork, shipped)
        } else {
          candidates.is_kept_or_better(artwork, had, shipped)
        }
    }
  }
}

spec fn Survey.is_busy(self, subject: Subject, at: Int) -> Bool {
  0 <= at < subject.block_count()
    and @standard.is_busy(subject.picture.tile(at), subject.old_block(@previous, at))
}

spec fn Survey.has_busy_block(self) -> Bool {
  any subject in @subjects {
    any at in 0..subject.block_count() { @is_busy(subject, at) }
  }
}

spec fn Survey.busy_count(self, subject: Subject) -> Int {
  range_list(0, subject.block_count()).count(at => @is_busy(subject, at))
}

// Whether this is the report on the ith texture, after these choices.
spec fn Survey.describes(self, i: Int, choices: [Choice], outcome: Outcome) -> Bool {
  require 0 <= i < @plans.size, choices.size == @offers.size

  texture = @unedited.textures[i]
  is_borrowed = @plans[i] is :borrow(_) and @sent_whole(i, choices) is none
  outcome.name == texture.name
    and (outcome.lender is not none) == is_borrowed
    and outcome.is_new == (@plans[i] is not :edit_old and not is_borrowed)
    and outcome.below_floor == @count_below_floor(texture.dimensions, @errors_after(i, choices))
}

spec fn Survey.count_below_floor(self, dimensions: Dimensions, errors: [SquaredError]) -> Int {
  range_list(0, dimensions.block_count()).count(at => @is_below_floor(dimensions, errors, at))
}

spec fn Survey.is_below_floor(
  self,
  dimensions: Dimensions,
  errors: [SquaredError],
  at: Int,
) -> Bool {
  0 <= at < dimensions.block_count()
    and errors.get(at) is some(error)
    and error > @standard.floor.limit(dimensions.pixels_in(at))
}

spec fn Replacements.with_offer(self, offer: Offer, kept: Block) -> Candidates {
  Candidates { offer, kept, half: @half, fresh: @fresh }
}

// Whether the build has the block that each choice stands for, except in those of the first `count`
// textures that are sent whole.
spec fn Survey.gives(self, choices: [Choice], next: Build, count: Int) -> Bool {
  next.textures == @unedited.textures
    and choices.size == @offers.size
    and every i, texture in next.textures {
      every at in 0..texture.end - texture.start {
        position = texture.start + at
        found = @replacements[position].with_offer(@offers[position], @unedited.blocks[position])
        next.blocks[position]
          == if i < count and @sent_whole(i, choices) is some(best) {
            best[at].block
          } else {
            found.chosen(choices[position])
          }
      }
    }
}
