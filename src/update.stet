// Makes the next release. A survey gathers the candidates for every texture, and only then shares
// out the budget.
import parallel
import ./block { Block }
import ./budget { Choice, Offer, OverBudget }
import ./build { Build, Texture }
import ./candidates { Standard }
import ./patch
import ./picture { Picture }
import ./quality { Summary }

pub type Survey {
  previous: read Build,
  standard: Standard,

  // The new build, if every old block were kept. The two lists have an item for each of its blocks.
  unedited: Build,
  offers: List<Offer> = [],
  replacements: List<Replacements> = [],
}

data Replacements { half: Block, whole: Block }

pub data Release { build: Build, patch: List<u8>, outcomes: List<Outcome> }

// What became of one texture. The numbers count its blocks.
pub data Outcome {
  name: Text,
  is_new: Bool,
  kept: Size,
  halves: Size,
  wholes: Size,
  below_floor: Size,
  quality: Summary,
}

// No candidate for these blocks meets the floor. `texture` is the one that has the worst of them.
pub data OutOfReach { block_count: Size, texture: Text, best: Summary }

pub fn Survey.new(previous: Build, standard: Standard) -> Survey {
  Survey { previous, standard, unedited: Build.new() }
}

// Textures have to be added in the order of their names.
pub fn Survey.add(edit self, name: Str, source: Picture) {
  (count, standard) = (source.dimensions.block_count(), @standard)
  if @previous.find(name, source.dimensions) is some(position) {
    old_blocks = @previous.blocks_of(@previous.textures[position])
    found = parallel.filled_by(
      count,
      at => candidates.for_old_block(source.tile(at), old_blocks[at], standard),
    )
    @unedited.add(name, source.dimensions, old_blocks)
    @record(found)
  } else {
    found = parallel.filled_by(count, at => candidates.for_new_block(source.tile(at), standard))
    @unedited.add(name, source.dimensions, found.map(options => options.whole))
    @record(found)
  }
}

fn Survey.record(edit self, found: [candidates.Candidates]) {
  for options in found {
    @offers.push(options.offer)
    @replacements.push(Replacements { half: options.half, whole: options.whole })
  }
}

pub fn Survey.release(self, max_bytes: Int) -> Release fails OutOfReach | OverBudget {
  require max_bytes >= 0

  claim if succeeds { result.patch.size <= max_bytes }
  claim if succeeds { patch.apply(@previous, result.patch) == result.build }

  if @out_of_reach() is some(refusal) { fail refusal }

  overhead = patch.overhead(@previous, @unedited)
  choices = budget.choose(@offers, max_bytes - overhead) catch refusal {
    fail OverBudget { needed: overhead + refusal.needed }
  }

  next = @build_with(choices)
  file = patch.between(@previous, next)

  // A bad patch would reach every player, so the real bytes are checked each time.
  if file.size > max_bytes { panic("the patch costs more than its choices did") }
  patched = patch.apply(@previous, file) catch _ { panic("the patch doesn't apply") }
  if patched != next { panic("the patch doesn't give the new build") }

  outcomes = next.textures.map(texture => @outcome(texture, choices))
  Release { build: next, patch: file, outcomes }
}

fn Survey.out_of_reach(self) -> OutOfReach? {
  block_count = @offers.count(offer => not offer.is_reachable())
  if block_count == 0 { return none }

  refusals = @unedited.textures.map(texture => {
    best = quality.summarize(texture.dimensions, at => @offers[texture.start + at].least_error())
    OutOfReach { block_count, texture: texture.name, best }
  })

  refusals.min_by(refusal => refusal.best.worst_block)
}

fn Survey.build_with(self, choices: [Choice]) -> Build {
  var next = copy @unedited
  next.edit_blocks((edit blocks) => {
    for position, choice in choices {
      match choice {
        :keep => {}
        :half => blocks[position] = @replacements[position].half
        :whole => blocks[position] = @replacements[position].whole
      }
    }
  })

  next
}

fn Survey.outcome(self, texture: Texture, all_choices: [Choice]) -> Outcome {
  (choices, offers) = (all_choices[texture.start..texture.end], @offers[texture.start..texture.end])
  var below_floor: Size = 0
  for at, choice in choices {
    floor = @standard.floor.limit(texture.dimensions.pixels_in(at))
    if offers[at].error(choice) > floor { below_floor += 1 }
  }

  Outcome {
    name: texture.name,
    is_new: @previous.find(texture.name, texture.dimensions) is none,
    kept: choices.count(choice => choice is :keep),
    halves: choices.count(choice => choice is :half),
    wholes: choices.count(choice => choice is :whole),
    below_floor,
    quality: quality.summarize(texture.dimensions, at => offers[at].error(choices[at])),
  }
}
