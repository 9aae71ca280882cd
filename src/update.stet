// Makes the next release. A survey gathers the candidates for every texture, and only then shares
// out the budget.
part proofs/update

import parallel
import ./block { Block }
import ./budget { Choice, Offer, OverBudget }
import ./build { Build, Texture }
import ./candidates { Candidates, Standard }
import ./patch
import ./picture { Picture }
import ./quality { Summary }

pub type Survey {
  pub readonly previous: read Build,
  pub readonly standard: Standard,

  // The new build, if every old block were kept. The two lists have an item for each of its blocks.
  unedited: Build,
  offers: List<Offer> = [],
  replacements: List<Replacements> = [],

  // What has been added, for the claims to measure against.
  pub readonly sources: ProofOnly<List<Source>> = proof_only([]),
}
  claim @offers.size == @unedited.blocks.size and @replacements.size == @offers.size
  claim has_textures_for(@unedited, @sources)

  // Each offer was measured on the pixels that its block stands for.
  claim every i, source in @sources {
    every at in 0..source.block_count() {
      position = @unedited.textures[i].start + at
      (artwork, had) = (source.picture.tile(at), source.old_block(@previous, at))
      found = @replacements[position].with_offer(@offers[position])
      @standard.is_true_offer(artwork, had, @unedited.blocks[position], found)
    }
  }

data Replacements { half: Block, whole: Block }

pub data Source { name: Text, picture: Picture }

pub data Release { build: Build, patch: List<u8>, outcomes: List<Outcome> }

// What became of one texture. The numbers count its blocks.
pub data Outcome {
  name: Text,
  is_new: Bool,
  kept: Size,
  halves: Size,
  wholes: Size,
  below_floor: Size,
  quality: Summary,
}

// No candidate for these blocks meets the floor. `texture` is the one that has the worst of them.
pub data OutOfReach { block_count: Size, texture: Text, best: Summary }

pub fn Survey.new(previous: Build, standard: Standard) -> Survey {
  claim result.previous == previous and result.standard == standard and result.sources.is_empty()

  Survey { previous, standard, unedited: Build.new() }
}

// Textures have to be added in the order of their names.
pub fn Survey.add(edit self, name: Str, source: Picture) {
  claim @sources == old @sources + [Source { name, picture: source }]
  claim @previous == old @previous and @standard == old @standard

  @sources = proof_only(@sources + [Source { name, picture: source }])
  (count, standard) = (source.dimensions.block_count(), @standard)
  if @previous.find(name, source.dimensions) is some(position) {
    old_blocks = @previous.blocks_of(@previous.textures[position])
    found = parallel.filled_by(
      count,
      at => candidates.for_old_block(source.tile(at), old_blocks[at], standard),
    )
    @unedited.add(name, source.dimensions, old_blocks)
    record(found, edit @offers, edit @replacements)
  } else {
    found = parallel.filled_by(count, at => candidates.for_new_block(source.tile(at), standard))
    @unedited.add(name, source.dimensions, found.map(options => options.whole))
    record(found, edit @offers, edit @replacements)
  }
}

fn record(found: [Candidates], edit offers: List<Offer>, edit replacements: List<Replacements>) {
  claim offers == old offers + found.map(options => options.offer)
  claim replacements
    == old replacements
      + found.map(options => Replacements { half: options.half, whole: options.whole })

  for options in found {
    offers.push(options.offer)
    replacements.push(Replacements { half: options.half, whole: options.whole })
  }
}

pub fn Survey.release(self, max_bytes: Int) -> Release fails OutOfReach | OverBudget {
  require max_bytes >= 0

  // These two are checked on every call. `patch.round_trip` proves that the second check passes.
  claim if succeeds { result.patch.size <= max_bytes }
  claim if succeeds { patch.apply(@previous, result.patch) == result.build }

  // The build has just the textures that were added, and each of their blocks meets the standard.
  claim if succeeds {
    has_textures_for(result.build, @sources) and @is_met_by(result.build)
  }

  // A release is refused for just two reasons, and the report owns up to every busy block.
  claim (fails OutOfReach { .. }) == (not @standard.allows_busy and @has_busy_block())
  claim if not fails OutOfReach { .. } {
    least = patch.overhead(@previous, @unedited) + budget.least_price(@offers)
    if least <= max_bytes { succeeds } else { fails OverBudget { needed } and needed == least }
  }

  claim if succeeds {
    result.outcomes.size == @sources.size and every i, source in @sources {
      result.outcomes[i].name == source.name
        and result.outcomes[i].below_floor == @busy_count(source)
    }
  }

  proof only_busy_blocks_are_out_of_reach(self)
  if @out_of_reach() is some(refusal) { fail refusal }

  overhead = patch.overhead(@previous, @unedited)
  choices = budget.choose(@offers, max_bytes - overhead) catch refusal {
    fail OverBudget { needed: overhead + refusal.needed }
  }

  next = @build_with(choices)
  proof good_choices_meet_the_standard(self, choices, next)
  file = patch.between(@previous, next)

  // A bad patch would reach every player, so the real bytes are checked each time.
  if file.size > max_bytes { panic("the patch costs more than its choices did") }
  patched = patch.apply(@previous, file) catch _ { panic("the patch doesn't apply") }
  if patched != next { panic("the patch doesn't give the new build") }

  outcomes = next.textures.map(texture => @outcome(texture, choices))
  prove every i, source in @sources { outcomes[i].below_floor == @busy_count(source) } by {
    only_busy_blocks_are_below_the_floor(self, choices, i)
  }

  Release { build: next, patch: file, outcomes }
}

fn Survey.out_of_reach(self) -> OutOfReach? {
  claim (result is none) == @offers.all(offer => offer.is_reachable())

  block_count = @offers.count(offer => not offer.is_reachable())
  if block_count == 0 { return none }

  refusals = @unedited.textures.map(texture => {
    best = quality.summarize(texture.dimensions, at => @offers[texture.start + at].least_error())
    OutOfReach { block_count, texture: texture.name, best }
  })

  refusals.min_by(refusal => refusal.best.worst_block)
}

fn Survey.build_with(self, choices: [Choice]) -> Build {
  require choices.size == @offers.size

  claim @gives(choices, result)

  var next = copy @unedited
  next.edit_blocks((edit blocks) => {
    for position, choice in choices {
      match choice {
        :keep => {}
        :half => blocks[position] = @replacements[position].half
        :whole => blocks[position] = @replacements[position].whole
      }
    }
  })

  next
}

fn Survey.outcome(self, texture: Texture, all_choices: [Choice]) -> Outcome {
  require texture.end - texture.start == texture.dimensions.block_count()

  claim result.name == texture.name
  claim result.below_floor == @count_below_floor(texture, all_choices)

  (choices, offers) = (all_choices[texture.start..texture.end], @offers[texture.start..texture.end])
  var below_floor: Size = 0
  for at, choice in choices {
    invariant below_floor
      == range_list(0, at).count(done => @is_below_floor(texture, all_choices, done))

    floor = @standard.floor.limit(texture.dimensions.pixels_in(at))
    if offers[at].error(choice) > floor { below_floor += 1 }
  }

  Outcome {
    name: texture.name,
    is_new: @previous.find(texture.name, texture.dimensions) is none,
    kept: choices.count(choice => choice is :keep),
    halves: choices.count(choice => choice is :half),
    wholes: choices.count(choice => choice is :whole),
    below_floor,
    quality: quality.summarize(texture.dimensions, at => offers[at].error(choices[at])),
  }
}

// ## A release, as the claims describe it

spec fn has_textures_for(release: Build, sources: [Source]) -> Bool {
  release.textures.size == sources.size and every i, source in sources {
    texture = release.textures[i]
    texture.name == source.name and texture.dimensions == source.picture.dimensions
  }
}

spec fn Survey.is_met_by(self, release: Build) -> Bool {
  require has_textures_for(release, @sources)

  every i, source in @sources {
    every at in 0..source.block_count() {
      shipped = release.blocks[release.textures[i].start + at]
      @standard.allows(source.picture.tile(at), source.old_block(@previous, at), shipped)
    }
  }
}

spec fn Survey.is_busy(self, source: Source, at: Int) -> Bool {
  0 <= at < source.block_count()
    and @standard.is_busy(source.picture.tile(at), source.old_block(@previous, at))
}

spec fn Survey.has_busy_block(self) -> Bool {
  any source in @sources {
    any at in 0..source.block_count() { @is_busy(source, at) }
  }
}

spec fn Survey.busy_count(self, source: Source) -> Int {
  range_list(0, source.block_count()).count(at => @is_busy(source, at))
}

spec fn Survey.count_below_floor(self, texture: Texture, choices: [Choice]) -> Int {
  range_list(0, texture.dimensions.block_count()).count(at => @is_below_floor(texture, choices, at))
}

spec fn Survey.is_below_floor(self, texture: Texture, choices: [Choice], at: Int) -> Bool {
  position = texture.start + at
  0 <= at < texture.dimensions.block_count()
    and @offers.get(position) is some(offer)
    and choices.get(position) is some(choice)
    and offer.error(choice) > @standard.floor.limit(texture.dimensions.pixels_in(at))
}

spec fn Source.block_count(self) -> Int { @picture.dimensions.block_count() }

spec fn Source.old_block(self, previous: Build, at: Int) -> Block? {
  previous.block_at(@name, @picture.dimensions, at)
}

spec fn Replacements.with_offer(self, offer: Offer) -> Candidates {
  Candidates { offer, half: @half, whole: @whole }
}

// Whether the build has the block that each choice stands for.
spec fn Survey.gives(self, choices: [Choice], next: Build) -> Bool {
  next.textures == @unedited.textures
    and choices.size == @offers.size
    and every position, choice in choices {
      found = @replacements[position].with_offer(@offers[position])
      next.blocks[position] == found.chosen(@unedited.blocks[position], choice)
    }
}
