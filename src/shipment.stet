// What's shipped for one texture, once the budget has been shared out.
part proofs/shipment

import ./block { Block }
import ./budget { Choice }
import ./build { Build }
import ./candidates { Standard }
import ./draft { Subject }
import ./outcome
import ./tile { SquaredError }
import ./survey { Survey }

// How the patch carries a texture. `lender` is a position in the old build.
pub type Fate = edited(Tally) | borrowed(lender: Size, Tally) | sent_whole

// How many of a texture's blocks were kept, half replaced and encoded afresh.
pub data Tally { kept: Size = 0, halves: Size = 0, fresh: Size = 0 }

// `errors` has the error of each block.
pub data Shipment { fate: Fate, blocks: List<Block>, errors: List<SquaredError> }

// For the survey's ith texture. `all_choices` has a choice for each block of every texture.
pub fn Shipment.new(survey: Survey, i: Size, all_choices: [Choice]) -> Shipment {
  require i < survey.routes.size, all_choices.size == survey.offers.size
  proved require budget.are_good(survey.offers, all_choices)

  claim result.is_true_to(survey.subjects[i], survey.previous, survey.standard)

  texture = survey.unedited.textures[i]
  (start, choices) = (texture.start, all_choices[texture.start..texture.end])
  fate: Fate = match survey.routes[i] {
    :edit_old(_) => :edited(Tally(choices, has_old_block: _ => true))
    :send_whole => :sent_whole
    :borrow(loan) if loan.is_worthwhile(choices.sum(choice => choice.price)) => {
      lent = survey.previous.textures[loan.lender].dimensions
      :borrowed(
        loan.lender,
        Tally(choices, has_old_block: at => texture.dimensions.same_place_in(lent, at) is not none),
      )
    }
    :borrow(loan) => return Shipment {
      fate: :sent_whole,
      blocks: loan.best.map(best => best.block),
      errors: loan.best.map(best => best.error),
    }
  }

  blocks = List.filled_by(choices.size, at => survey.block_for(start + at, choices[at]))
  errors = List.filled_by(choices.size, at => survey.offers[start + at].error(choices[at]))
  proof good_choices_give_good_blocks(survey, i, choices, blocks)
  Shipment { fate, blocks, errors }
}

// Where players have no block, the patch's layout carries a fresh one, whatever the budget chose.
fn Tally.new(choices: [Choice], has_old_block: fn(Size) -> Bool) -> Tally {
  var tally = Tally {}
  for at, choice in choices {
    match if has_old_block(at) { choice } else { :fresh } {
      :keep => tally.kept += 1
      :half => tally.halves += 1
      :fresh => tally.fresh += 1
    }
  }

  tally
}

// ## A shipment, as the claims describe it

pub spec fn Shipment.is_true_to(
  self,
  subject: Subject,
  previous: Build,
  standard: Standard,
) -> Bool {
  meets_standard(subject, previous, standard, @fate, @blocks)
    and is_cheaper_if_borrowed(subject, previous, @fate, @blocks)
    and @errors.size == subject.block_count()
    and every at, error in @errors {
      (error > standard.floor.limit(subject.picture.dimensions.pixels_in(at)))
        == subject.is_busy(previous, standard, at)
    }
}

// Whether a release may have these blocks for the texture, by rules 3 and 6 of NOTES.md.
pub spec fn meets_standard(
  subject: Subject,
  previous: Build,
  standard: Standard,
  fate: Fate,
  blocks: [Block],
) -> Bool {
  (fate is :edited(_)) == (previous.find(subject.name, subject.picture.dimensions) is not none)
    and blocks.size == subject.block_count()
    and every at, shipped in blocks {
      (artwork, had) = (subject.picture.tile(at), subject.old_block(previous, at))
      standard.allows(artwork, had, shipped)
        and if fate is :sent_whole {
          candidates.is_as_good_as_fresh(artwork, shipped)
        } else {
          candidates.is_kept_or_better(artwork, had, shipped)
        }
    }
}

// A texture borrows only if its edits, and naming its lender, cost less than the blocks it's lent.
pub spec fn is_cheaper_if_borrowed(
  subject: Subject,
  previous: Build,
  fate: Fate,
  blocks: [Block],
) -> Bool {
  :borrowed(lender, _) = fate else return true
  subject.lender == lender
    and subject.price_of_edits(previous, blocks) + 2 < subject.lent_bytes(previous)
}
