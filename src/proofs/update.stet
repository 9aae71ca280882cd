// Carries what's known of each offer over to the pixels that it was measured on.
part of update

proof fn good_choices_meet_the_standard(
  survey: Survey,
  choices: [Choice],
  next: Build,
  outcomes: [Outcome],
) {
  require survey.gives(choices, next, survey.plans.size), outcomes.size == survey.plans.size
  require every i, outcome in outcomes { survey.describes(i, choices, outcome) }
  require every position, offer in survey.offers { offer.is_good(choices[position]) }

  claim survey.is_met_by(next, outcomes)

  prove every i, subject in survey.subjects {
    every at in 0..subject.block_count() {
      shipped = next.blocks[next.textures[i].start + at]
      survey.standard.allows(
        subject.picture.tile(at),
        subject.old_block(survey.previous, at),
        shipped,
      )
    }
  } by {
    spec position = next.textures[i].start + at
    candidates.good_choice_is_allowed(
      survey.standard,
      subject.picture.tile(at),
      subject.old_block(survey.previous, at),
      survey.replacements[position].with_offer(
        survey.offers[position],
        survey.unedited.blocks[position],
      ),
      choices[position],
    )
  }
}

proof fn borrowing_is_cheaper(survey: Survey, choices: [Choice], next: Build, i: Int) {
  require survey.gives(choices, next, survey.plans.size), 0 <= i < survey.subjects.size

  spec subject = survey.subjects[i]
  spec texture = next.textures[i]
  spec blocks = next.blocks_of(texture)
  spec is_borrowed = survey.plans[i] is :borrow(_) and survey.sent_whole(i, choices) is none
  claim if is_borrowed {
    subject.price_of_edits(survey.previous, blocks) + 2 < subject.lent_bytes(survey.previous)
  }

  if is_borrowed {
    spec own = choices[texture.start..texture.end]
    prove every at in 0..blocks.size {
      subject.price_of_edit(survey.previous, blocks, at) <= own[at].price
    }

    prove subject.price_of_edits(survey.previous, blocks) <= own.sum(choice => choice.price)
  }
}

proof fn only_busy_blocks_are_out_of_reach(survey: Survey) {
  claim survey.offers.all(offer => offer.is_reachable())
    == (survey.standard.allows_busy or not survey.has_busy_block())

  if survey.offers.find_where(offer => not offer.is_reachable()) is some(position) {
    spec i = survey.unedited.owner_of(position)
    offer_shows_if_busy(survey, i, position - survey.unedited.textures[i].start)
  } else if not survey.standard.allows_busy {
    prove every i, subject in survey.subjects {
      every at in 0..subject.block_count() { not survey.is_busy(subject, at) }
    } by {
      offer_shows_if_busy(survey, i, at)
    }
  }
}

proof fn only_busy_blocks_are_below_the_floor(survey: Survey, choices: [Choice], i: Int) {
  require 0 <= i < survey.subjects.size
  require budget.meets_limits(survey.offers, choices)

  spec dimensions = survey.unedited.textures[i].dimensions
  spec errors = survey.errors_after(i, choices)
  claim survey.count_below_floor(dimensions, errors) == survey.busy_count(survey.subjects[i])

  prove every at in 0..survey.subjects[i].block_count() {
    survey.is_below_floor(dimensions, errors, at) == survey.is_busy(survey.subjects[i], at)
  } by {
    offer_shows_if_busy(survey, i, at)
  }
}

proof fn offer_shows_if_busy(survey: Survey, i: Int, at: Int) {
  require 0 <= i < survey.subjects.size, 0 <= at < survey.subjects[i].block_count()

  spec subject = survey.subjects[i]
  spec offer = survey.offers[survey.unedited.textures[i].start + at]
  spec floor = survey.standard.floor.limit(subject.picture.dimensions.pixels_in(at))
  claim if survey.is_busy(subject, at) {
    offer.least_error() > floor and offer.is_reachable() == survey.standard.allows_busy
  } else {
    offer.limit == floor and offer.is_reachable()
  }
}
