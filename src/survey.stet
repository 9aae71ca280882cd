// Gathers the draft of every texture, so that they can all share one budget.
part proofs/survey

import ./block { Block }
import ./budget { Choice, Offer }
import ./build { Build }
import ./candidates { Candidates, Standard }
import ./draft { Draft, Route, Subject }
import ./lenders { Finder }
import ./patch { Lenders }
import ./picture { Picture }

pub type Survey {
  pub readonly previous: read Build,
  pub readonly standard: Standard,
  pub readonly finder: Finder?,  // This is none unless textures may borrow.

  // The new build, if every old block were kept. The two lists have an item for each of its blocks.
  pub readonly unedited: Build,
  pub readonly offers: List<Offer> = [],
  replacements: List<Replacements> = [],

  // This has an item for each texture.
  pub readonly routes: List<Route> = [],

  // What has been added, for the claims to measure against.
  pub readonly subjects: ProofOnly<List<Subject>> = proof_only([]),
}
  claim @offers.size == @unedited.blocks.size and @replacements.size == @offers.size
  claim has_textures_for(@unedited, @subjects) and @routes.size == @subjects.size

  claim every i, subject in @subjects {
    subject.has_fair_lender(@previous) and subject.allows_route(@previous, @standard, @routes[i])
  }

  claim every i, subject in @subjects {
    every at in 0..subject.block_count() {
      position = @unedited.textures[i].start + at
      found = @replacements[position].with_offer(@offers[position])
      subject.has_candidates(
        @previous,
        @standard,
        @routes[i],
        at,
        @unedited.blocks[position],
        found,
      )
    }
  }

data Replacements { half: Block, fresh: Block }

pub fn Survey.new(previous: Build, standard: Standard, borrows: Bool = false) -> Survey {
  from previous

  claim result.previous == previous and result.standard == standard and result.subjects.is_empty()
  claim (result.finder is not none) == borrows

  finder = if borrows { some(Finder(previous)) } else { none }
  Survey { previous, standard, finder, unedited: Build.new() }
}

// Textures have to be added in the order of their names.
pub fn Survey.add(edit self, name: Str, artwork: Picture) {
  claim @subjects
    == old @subjects + [Subject { name, picture: artwork, lender: @subjects.last()?.lender }]
  claim @previous == old @previous and @standard == old @standard
  claim (@finder is none) == (old @finder is none)

  // Nothing is borrowed unless that was asked for, or by a texture that players have.
  claim if @finder is none or @previous.find(name, artwork.dimensions) is not none {
    @subjects.last()?.lender is none
  }

  subject = Subject { name, picture: artwork, lender: @lender_for(name, artwork) }
  drafted = Draft(subject, @previous, @standard)
  @subjects = proof_only(@subjects + [subject])
  @unedited.add(name, artwork.dimensions, drafted.kept(@previous))
  record(drafted.found, edit @offers, edit @replacements)
  @routes.push(take drafted.route)
}

fn Survey.lender_for(edit self, name: Str, artwork: Picture) -> Size? {
  if @previous.find(name, artwork.dimensions) is not none { return none }
  if edit @finder is some(finder) { finder.lender_for(name, artwork) } else { none }
}

fn record(found: [Candidates], edit offers: List<Offer>, edit replacements: List<Replacements>) {
  claim offers == old offers + found.map(options => options.offer)
  claim replacements
    == old replacements
      + found.map(options => Replacements { half: options.half, fresh: options.fresh })

  for options in found {
    offers.push(options.offer)
    replacements.push(Replacements { half: options.half, fresh: options.fresh })
  }
}

// Returns the block that a choice stands for, at one position of the build.
pub fn Survey.block_for(self, position: Size, choice: Choice) -> Block {
  require position < @offers.size

  match choice {
    :keep => @unedited.blocks[position]
    :half => @replacements[position].half
    :fresh => @replacements[position].fresh
  }
}

// Returns the lender of each texture whose route is to borrow.
pub fn Survey.possible_lenders(self) -> Lenders {
  var lenders = Map<Size, Size>()
  for i, route in @routes {
    if route is :borrow(loan) { lenders[i] = loan.lender }
  }

  lenders
}

// ## A survey, as the claims describe it

pub spec fn has_textures_for(release: Build, subjects: [Subject]) -> Bool {
  release.textures.size == subjects.size and every i, subject in subjects {
    texture = release.textures[i]
    texture.name == subject.name and texture.dimensions == subject.picture.dimensions
  }
}

pub spec fn Survey.has_busy_block(self) -> Bool {
  any subject in @subjects {
    any at in 0..subject.block_count() { subject.is_busy(@previous, @standard, at) }
  }
}

pub spec fn Survey.candidates_at(self, position: Int) -> Candidates {
  require 0 <= position < @offers.size

  @replacements[position].with_offer(@offers[position])
}

spec fn Replacements.with_offer(self, offer: Offer) -> Candidates {
  Candidates { offer, half: @half, fresh: @fresh }
}
