// What could be shipped for one texture, before the budget is shared out.
import parallel
import ./block { Block }
import ./borrowed
import ./budget
import ./build { Build }
import ./candidates { Candidates, Standard }
import ./edits
import ./fit { Fit }
import ./patch
import ./picture { Picture }

// A texture of the next build. `lender` is a position in the old one.
pub data Subject { name: Text, picture: Picture, lender: Size? }

// How the patch is to carry a texture. `old_position` is where players have it, under the same name
// and size.
pub type Route = edit_old(old_position: Size) | borrow(Loan) | send_whole

// `saving` is how much less of the patch a texture takes if it borrows, before any edit. `best` is
// what to send if the edits use that up.
pub data Loan { lender: Size, saving: Int, best: List<Fit> }

// The one rule for whether a texture that has a lender borrows, or is sent whole. A loan has to
// pass it with the edits that the floor needs, and again with those that the budget has bought.
pub fn Loan.is_worthwhile(self, price_of_edits: Int) -> Bool { price_of_edits < @saving }

// `found` has an item for each block. So does `own_blocks`, unless the route is to edit the old
// ones, since copying those would slow an update.
pub data Draft { route: Route, found: List<Candidates>, own_blocks: List<Block> = [] }

// Returns the blocks that ship if nothing is bought.
pub fn Draft.kept(self, previous: Build) -> [Block] {
  :edit_old(old_position) = @route else return @own_blocks
  previous.blocks_of(previous.textures[old_position])
}

pub fn Draft.new(subject: Subject, previous: Build, standard: Standard) -> Draft {
  claim result.is_true_to(subject, previous, standard)

  if subject.lender is some(lender) { return with_lender(subject, lender, previous, standard) }

  (artwork, count) = (subject.picture, subject.picture.dimensions.block_count())
  if previous.find(subject.name, artwork.dimensions) is some(old_position) {
    old_blocks = previous.blocks_of(previous.textures[old_position])
    found = parallel.filled_by(count, at => {
      candidates.for_old_block(artwork.tile(at), old_blocks[at], standard)
    })

    return Draft { route: :edit_old(old_position), found }
  }

  found = parallel.filled_by(count, at => candidates.for_new_block(artwork.tile(at), standard))
  Draft { route: :send_whole, found, own_blocks: found.map(options => options.fresh) }
}

fn with_lender(subject: Subject, lender: Size, previous: Build, standard: Standard) -> Draft {
  require subject.lender == lender, lender < previous.textures.size
  require previous.find(subject.name, subject.picture.dimensions) is none

  claim result.is_true_to(subject, previous, standard)

  (artwork, dimensions) = (subject.picture, subject.picture.dimensions)
  blocks = parallel.filled_by(dimensions.block_count(), at => {
    candidates.for_borrower(artwork.tile(at), previous.lent_block(lender, dimensions, at), standard)
  })

  saving = patch.saving(previous, lender, dimensions)
  loan = Loan { lender, saving, best: blocks.map(options => options.best) }
  if loan.is_worthwhile(budget.floor_price(blocks.map(options => options.found.offer))) {
    found = blocks.map(options => options.found)
    Draft { route: :borrow(loan), found, own_blocks: blocks.map(options => options.kept) }
  } else {
    found = blocks.map(options => options.only_best())
    Draft { route: :send_whole, found, own_blocks: loan.best.map(best => best.block) }
  }
}

// ## A draft, as the claims describe it

pub spec fn Draft.is_true_to(self, subject: Subject, previous: Build, standard: Standard) -> Bool {
  subject.has_fair_lender(previous)
    and subject.allows_route(previous, standard, @route)
    and @kept(previous).size == subject.block_count()
    and @found.size == subject.block_count()
    and every at, found in @found {
      subject.has_candidates(previous, standard, @route, at, @kept(previous)[at], found)
    }
}

// Only a texture that players lack has a lender.
pub spec fn Subject.has_fair_lender(self, previous: Build) -> Bool {
  lender = @lender else return true
  lender < previous.textures.size and previous.find(@name, @picture.dimensions) is none
}

// Just the textures that players have are edited, and each block that a loan holds in reserve was
// measured on the pixels that it stands for.
pub spec fn Subject.allows_route(self, previous: Build, standard: Standard, route: Route) -> Bool {
  position = if route is :edit_old(old_position) { some(old_position) } else { none }
  position == previous.find(@name, @picture.dimensions)
    and if route is :borrow(loan) {
      @lender == loan.lender
        and loan.saving <= @lent_bytes(previous) - 2
        and loan.best.size == @block_count()
        and every at, best in loan.best {
          standard.is_best(@picture.tile(at), @old_block(previous, at), best)
        }
    }
}

// Whether these were measured on the pixels that they stand for, and start from the right block.
pub spec fn Subject.has_candidates(
  self,
  previous: Build,
  standard: Standard,
  route: Route,
  at: Int,
  kept: Block,
  found: Candidates,
) -> Bool {
  require 0 <= at < @block_count()

  (artwork, had) = (@picture.tile(at), @old_block(previous, at))
  standard.is_true_offer(artwork, had, kept, found)
    and if route is :send_whole {
      candidates.is_as_good_as_fresh(artwork, kept)
    } else {
      had is none or had == kept
    }
}

pub spec fn Subject.block_count(self) -> Int { @picture.dimensions.block_count() }

pub spec fn Subject.old_block(self, previous: Build, at: Int) -> Block? {
  if @lender is some(lender) {
    return borrowed.lent_at(previous, lender, @picture.dimensions, at)
  }

  previous.block_at(@name, @picture.dimensions, at)
}

pub spec fn Subject.is_busy(self, previous: Build, standard: Standard, at: Int) -> Bool {
  0 <= at < @block_count() and standard.is_busy(@picture.tile(at), @old_block(previous, at))
}

pub spec fn Subject.busy_count(self, previous: Build, standard: Standard) -> Int {
  range_list(0, @block_count()).count(at => @is_busy(previous, standard, at))
}

// What the blocks that have a lender's would take, if they were sent.
pub spec fn Subject.lent_bytes(self, previous: Build) -> Int {
  lender = @lender else return 0
  texture = previous.textures.get(lender) else return 0
  16 * @picture.dimensions.blocks_shared_with(texture.dimensions)
}

pub spec fn Subject.price_of_edits(self, previous: Build, blocks: [Block]) -> Int {
  range_list(0, blocks.size).sum(at => @price_of_edit(previous, blocks, at))
}

pub spec fn Subject.price_of_edit(self, previous: Build, blocks: [Block], at: Int) -> Int {
  had = @old_block(previous, at) else return 0
  edits.price_of(had, blocks.get(at) else had)
}
