// Carries what's known of each offer over to the block that's shipped for it.
part of shipment

proof fn good_choices_give_good_blocks(survey: Survey, i: Int, choices: [Choice], blocks: [Block]) {
  require 0 <= i < survey.subjects.size
  require choices.size == survey.subjects[i].block_count(), blocks.size == choices.size
  require every at, choice in choices {
    position = survey.unedited.textures[i].start + at
    survey.offers[position].is_good(choice) and blocks[at] == survey.block_for(position, choice)
  }

  spec subject = survey.subjects[i]
  claim every at, shipped in blocks {
    (artwork, had) = (subject.picture.tile(at), subject.old_block(survey.previous, at))
    survey.standard.allows(artwork, had, shipped)
      and if survey.routes[i] is :send_whole {
        candidates.is_as_good_as_fresh(artwork, shipped)
      } else {
        candidates.is_kept_or_better(artwork, had, shipped)
      }
  } by {
    spec position = survey.unedited.textures[i].start + at
    candidates.good_choice_is_allowed(
      survey.standard,
      subject.picture.tile(at),
      subject.old_block(survey.previous, at),
      survey.unedited.blocks[position],
      survey.candidates_at(position),
      choices[at],
    )
  }

  claim if survey.routes[i] is :borrow(_) {
    subject.price_of_edits(survey.previous, blocks) <= choices.sum(choice => choice.price)
  }

  if survey.routes[i] is :borrow(_) {
    prove every at in 0..blocks.size {
      subject.price_of_edit(survey.previous, blocks, at) <= choices[at].price
    }
  }
}

pub proof fn only_busy_blocks_are_below(survey: Survey, i: Int, shipped: Shipment) {
  require 0 <= i < survey.subjects.size
  require shipped.is_true_to(survey.subjects[i], survey.previous, survey.standard)

  spec subject = survey.subjects[i]
  spec dimensions = survey.unedited.textures[i].dimensions
  claim outcome.count_below(survey.standard.floor, dimensions, shipped.errors)
    == subject.busy_count(survey.previous, survey.standard)

  prove every at in 0..subject.block_count() {
    outcome.is_below(survey.standard.floor, dimensions, shipped.errors, at)
      == subject.is_busy(survey.previous, survey.standard, at)
  }
}
