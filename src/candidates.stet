// What could be shipped for one block. Every candidate is measured against the current artwork.
import ./block { Block }
import ./budget { Choice, Offer }
import ./fit { Fit }
import ./quality { Decibels, Level }
import ./tile { SquaredError, Tile }

pub type Standard { pub readonly floor: Level, good_enough: Level, pub readonly allows_busy: Bool }

pub fn Standard.new(floor: Decibels, good_enough: Decibels, allows_busy: Bool = false) -> Standard {
  claim result.floor == Level(floor) and result.allows_busy == allows_busy

  Standard { floor: Level(floor), good_enough: Level(good_enough), allows_busy }
}

// A busy block is one that no candidate brings to the floor. Its allowance comes from its fresh
// encoding, and not from the old block, so it can't grow from one release to the next.
fn Standard.allow_for_busy(self, offer: Offer) -> Offer {
  if offer.is_reachable() or not @allows_busy { return offer }
  Offer { ..offer, limit: min(offer.fresh + offer.fresh / 4, tile.max_error) }
}

// `offer` has the error of each of these blocks, and of the one that they would replace.
pub data Candidates { offer: Offer, half: Block, fresh: Block }

// For a block that players already have.
pub fn for_old_block(artwork: Tile, previous: Block, standard: Standard) -> Candidates {
  claim result.offer.keep == artwork.error_of(previous)
  claim result.offer.half == artwork.error_of(result.half)
  claim result.offer.fresh == artwork.error_of(result.fresh)
  claim result.half.colors == previous.colors or result.half.indexes == previous.indexes
  claim standard.allows_busy or result.offer.limit == standard.floor.limit(artwork.pixel_count())
  claim is_held_to(standard, result.offer, artwork, best_error(artwork, previous))
  claim standard.is_true_offer(artwork, previous, previous, result)

  pixels = artwork.pixel_count()
  kept = fit.measure(artwork, previous)
  floor = standard.floor.limit(pixels)
  if kept.error <= min(standard.good_enough.limit(pixels), floor) { return settled(kept, floor) }

  fresh = fit.afresh(artwork)
  var half =
    better(fit.new_colors(artwork, previous.indexes), fit.new_indexes(artwork, previous.colors))

  // A fresh block that shares a half with the old one only costs the other half.
  if fresh.block.colors == previous.colors or fresh.block.indexes == previous.indexes {
    half = better(half, fresh)
  }

  offer = Offer { keep: kept.error, half: half.error, fresh: fresh.error, limit: floor }
  Candidates { offer: standard.allow_for_busy(offer), half: half.block, fresh: fresh.block }
}

// For a block of a new texture, which the patch's layout carries whatever the budget.
pub fn for_new_block(artwork: Tile, standard: Standard) -> Candidates {
  claim result.offer.keep == artwork.error_of(result.fresh)
  claim is_held_to(standard, result.offer, artwork, fit.afresh(artwork).error)
  claim result.fresh == fit.afresh(artwork).block
  claim standard.is_true_offer(artwork, none, result.fresh, result)

  found = settled(fit.afresh(artwork), standard.floor.limit(artwork.pixel_count()))
  Candidates { ..found, offer: standard.allow_for_busy(found.offer) }
}

// One block of a texture that has a lender. `kept` ships if nothing is bought, and `best` if the
// texture is sent whole after all, since any block then costs the same.
pub data Borrowed { kept: Block, found: Candidates, best: Fit }

// `lent` is none for a block that's beyond the lender.
pub fn for_borrower(artwork: Tile, lent: Block?, standard: Standard) -> Borrowed {
  claim lent is none or lent == result.kept
  claim standard.is_true_offer(artwork, lent, result.kept, result.found)
  claim standard.is_true_offer(artwork, lent, result.best.block, result.only_best())
  claim standard.is_best(artwork, lent, result.best)

  kept = lent else {
    found = for_new_block(artwork, standard)
    best = Fit { block: found.fresh, error: found.offer.fresh }
    return Borrowed { kept: found.fresh, found, best }
  }

  // `found` has no fresh encoding if the lent block is good enough.
  found = for_old_block(artwork, kept, standard)
  unchanged = Fit { block: kept, error: found.offer.keep }
  half = Fit { block: found.half, error: found.offer.half }
  Borrowed { kept, found, best: better(fit.afresh(artwork), better(unchanged, half)) }
}

pub fn Borrowed.only_best(self) -> Candidates { settled(@best, @found.offer.limit) }

// Offers nothing that's worth paying for.
fn settled(only: Fit, limit: SquaredError) -> Candidates {
  Candidates {
    offer: Offer { keep: only.error, half: only.error, fresh: only.error, limit },
    half: only.block,
    fresh: only.block,
  }
}

fn better(first: Fit, second: Fit) -> Fit {
  if second.error < first.error { second } else { first }
}

// ## The floor, as the claims describe it

// The least error that keeping a block, replacing either half or encoding it afresh gives.
spec fn best_error(artwork: Tile, previous: Block) -> Int {
  recolored = fit.new_colors(artwork, previous.indexes).error
  reindexed = fit.new_indexes(artwork, previous.colors).error
  min(min(artwork.error_of(previous), fit.afresh(artwork).error), min(recolored, reindexed))
}

// A block that can reach the floor has to. Any other is refused, unless busy blocks are allowed,
// and then it may have at most a quarter more error than its fresh encoding.
spec fn is_held_to(standard: Standard, offer: Offer, artwork: Tile, best: Int) -> Bool {
  floor = standard.floor.limit(artwork.pixel_count())
  if best <= floor { return offer.is_reachable() and offer.limit == floor }
  if not standard.allows_busy { return not offer.is_reachable() and offer.limit == floor }
  offer.is_reachable() and offer.limit == min(5 * fit.afresh(artwork).error / 4, tile.max_error)
}

// Whether the offer has the errors of these very blocks, and the right limit. `kept` is what ships
// if nothing is bought, and `previous` is none if players have no block for this place.
pub spec fn Standard.is_true_offer(
  self,
  artwork: Tile,
  previous: Block?,
  kept: Block,
  found: Candidates,
) -> Bool {
  opaque

  offer = found.offer
  offer.keep == artwork.error_of(kept)
    and offer.half == artwork.error_of(found.half)
    and offer.fresh == artwork.error_of(found.fresh)
    and (found.half.colors == kept.colors or found.half.indexes == kept.indexes)
    and (offer.least_error() > @floor.limit(artwork.pixel_count())) == @is_busy(artwork, previous)
    and is_held_to(self, offer, artwork, least_error(artwork, previous))
    and (offer.keep <= offer.limit or hides_no_half(offer, artwork, previous))
}

// Leaving out a half that would do could refuse a budget that's large enough.
spec fn hides_no_half(offer: Offer, artwork: Tile, previous: Block?) -> Bool {
  had = previous else return true
  offer.half <= fit.new_colors(artwork, had.indexes).error
    and offer.half <= fit.new_indexes(artwork, had.colors).error
}

spec fn least_error(artwork: Tile, previous: Block?) -> Int {
  if previous is some(had) { best_error(artwork, had) } else { fit.afresh(artwork).error }
}

pub spec fn Standard.is_busy(self, artwork: Tile, previous: Block?) -> Bool {
  least_error(artwork, previous) > @floor.limit(artwork.pixel_count())
}

// Whether a release may have this block, by rule 3 of NOTES.md.
pub spec fn Standard.allows(self, artwork: Tile, previous: Block?, shipped: Block) -> Bool {
  opaque

  error = artwork.error_of(shipped)
  if not @is_busy(artwork, previous) { return error <= @floor.limit(artwork.pixel_count()) }
  @allows_busy and 4 * error <= 5 * fit.afresh(artwork).error
}

// Rule 6 of NOTES.md is this, or for a texture that's sent whole, `is_as_good_as_fresh`.
pub spec fn is_kept_or_better(artwork: Tile, previous: Block?, shipped: Block) -> Bool {
  had = previous else return true
  shipped == had or artwork.error_of(shipped) < artwork.error_of(had)
}

pub spec fn is_as_good_as_fresh(artwork: Tile, shipped: Block) -> Bool {
  artwork.error_of(shipped) <= fit.afresh(artwork).error
}

// Whether this has its true error, is no worse than a fresh encoding, and reaches the floor if any
// candidate does.
pub spec fn Standard.is_best(self, artwork: Tile, previous: Block?, best: Fit) -> Bool {
  opaque

  best.error == artwork.error_of(best.block)
    and best.error <= fit.afresh(artwork).error
    and (best.error > @floor.limit(artwork.pixel_count())) == @is_busy(artwork, previous)
}

// A choice that's good by the numbers in an offer gives a block that's good by its pixels.
pub proof fn good_choice_is_allowed(
  standard: Standard,
  artwork: Tile,
  previous: Block?,
  kept: Block,
  found: Candidates,
  choice: Choice,
) {
  require standard.is_true_offer(artwork, previous, kept, found), found.offer.is_good(choice)

  claim standard.allows(artwork, previous, found.chosen(kept, choice))
  claim is_kept_or_better(artwork, kept, found.chosen(kept, choice))
}

pub spec fn Candidates.chosen(self, kept: Block, choice: Choice) -> Block {
  match choice {
    :keep => kept
    :half => @half
    :fresh => @fresh
  }
}

// Allowing busy blocks changes nothing about a block that isn't busy.
pub proof fn only_busy_blocks_differ(artwork: Tile, previous: Block, standard: Standard) {
  spec floor = standard.floor.limit(artwork.pixel_count())
  spec strict = Standard { ..standard, allows_busy: false }

  claim if best_error(artwork, previous) <= floor {
    for_old_block(artwork, previous, standard) == for_old_block(artwork, previous, strict)
  }

  claim if fit.afresh(artwork).error <= floor {
    for_new_block(artwork, standard) == for_new_block(artwork, strict)
  }
}
