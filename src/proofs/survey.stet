// Carries what's known of each offer over to the pixels that it was measured on.
part of survey

pub proof fn only_busy_blocks_are_out_of_reach(survey: Survey) {
  claim survey.offers.all(offer => offer.is_reachable())
    == (survey.standard.allows_busy or not survey.has_busy_block())

  if survey.offers.find_where(offer => not offer.is_reachable()) is some(position) {
    spec i = survey.unedited.owner_of(position)
    offer_shows_if_busy(survey, i, position - survey.unedited.textures[i].start)
  } else if not survey.standard.allows_busy {
    prove every i, subject in survey.subjects {
      every at in 0..subject.block_count() {
        not subject.is_busy(survey.previous, survey.standard, at)
      }
    } by {
      offer_shows_if_busy(survey, i, at)
    }
  }
}

proof fn offer_shows_if_busy(survey: Survey, i: Int, at: Int) {
  require 0 <= i < survey.subjects.size, 0 <= at < survey.subjects[i].block_count()

  spec subject = survey.subjects[i]
  spec offer = survey.offers[survey.unedited.textures[i].start + at]
  spec floor = survey.standard.floor.limit(subject.picture.dimensions.pixels_in(at))
  claim if subject.is_busy(survey.previous, survey.standard, at) {
    offer.least_error() > floor and offer.is_reachable() == survey.standard.allows_busy
  } else {
    offer.limit == floor and offer.is_reachable()
  }
}
