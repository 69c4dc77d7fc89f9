// Finds the narrowest offered format that preserves a field.
import ./answers { Culprit, Originals }
import ./collisions
import ./journey { Journey, Sample }
import ./offer { Candidate, Offer }
import ./plan { Field }
import ./rehearsal { Rehearsal }
import ./room { Headroom, has_room, sized_decimal }
import ./spelling { Quirk, keeps_spelling }
import ./stages { FixedStages }

pub type Obstacle =
  | too_many_digits
  | damaged(Journey)
  | collision
  | lost_spelling(Quirk, Journey)
  | changed_answer(Culprit)
  | no_room(Headroom)

pub data Refusal { candidate: Candidate, obstacle: Obstacle }

pub type Choice = recommended(Candidate) | none_offered | no_open_storage

// `refusals` has the offers that were tried before the recommended one, or all of them if none is.
pub type Advice { pub readonly choice: Choice, pub readonly refusals: List<Refusal> }

// Offers of the same width are tried in the order given.
pub fn Advice.find(
  samples: [Sample],
  field: Field,
  offers: [Offer],
  fixed: FixedStages,
  originals: Originals,
) -> Advice {
  spec decimal = sized_decimal(samples, field.headroom)
  claim if result.choice is :recommended(chosen) {
    samples.size > 0
      and offers.any(each => each.fitted_to(field.formats, fixed, decimal) == chosen)
      and obstacle_to(chosen, samples, field, fixed, originals) returned none
  }

  // The user can put it in place, and its type was really tried.
  claim if result.choice is :recommended(chosen) {
    offer.keeps_fixed(chosen.chain, field.formats, fixed) and any stage, format in chosen.chain {
      format == :storage(chosen.storage) and not fixed.has(stage)
    }
  }

  claim (result.choice is :no_open_storage) == not offer.takes_storage(field.formats, fixed)

  // An offer is only passed over if it's no narrower than the recommended one, or is refused.
  claim every each in offers {
    candidate = each.fitted_to(field.formats, fixed, decimal)
    samples.is_empty()
      or result.choice is :no_open_storage
      or (result.choice is :recommended(chosen)
        and chosen.storage.width() <= candidate.storage.width())
      or any refusal in result.refusals { refusal.candidate == candidate }
  }

  // A refused offer was tried on these values, and the obstacle is the one that it met.
  claim every refusal in result.refusals {
    met = refusal.obstacle
    offers.any(each => each.fitted_to(field.formats, fixed, decimal) == refusal.candidate)
      and obstacle_to(refusal.candidate, samples, field, fixed, originals) returned some(met)
  }

  if not offer.takes_storage(field.formats, fixed) {
    return Advice { choice: :no_open_storage, refusals: [] }
  }

  // With no values, every offer would pass without showing anything.
  if samples.is_empty() { return Advice { choice: :none_offered, refusals: [] } }

  sized = sized_decimal(samples, field.headroom)
  candidates = offers.map(each => each.fitted_to(field.formats, fixed, sized))
  var refusals = List<Refusal>()
  for candidate in candidates.sorted_by(each => each.storage.width()) {
    obstacle = obstacle_to(candidate, samples, field, fixed, originals)
      else return Advice { choice: :recommended(candidate), refusals }
    refusals.push(Refusal { candidate, obstacle })
  }

  Advice { choice: :none_offered, refusals }
}

fn obstacle_to(
  candidate: Candidate,
  samples: [Sample],
  field: Field,
  fixed: FixedStages,
  originals: Originals,
) -> Obstacle? {
  claim if result is none {
    any Rehearsal.run_unless_damaged(given, chain) returned passed {
      given == samples
        and chain == candidate.chain
        and (not field.identifier or collisions.find(passed).is_empty())
        and (not field.identifier or passed.journeys.all(each => keeps_spelling(each)))
        and originals.keep_answers(field.column, passed, fixed)
    }
  }

  claim if result is none {
    has_room(:storage(candidate.storage), samples, field.headroom)
  }

  // No offer is refused needlessly.
  claim if result is some(:no_room(headroom)) {
    field.headroom == headroom and not has_room(:storage(candidate.storage), samples, headroom)
  }

  claim (result is some(:too_many_digits)) == candidate.is_oversized
  claim if result is some(:damaged(journey)) {
    samples.has(journey.sample)
      and Journey.rehearse(journey.sample, candidate.chain) returned journey
      and not journey.is_preserved()
  }

  claim if result is some(:collision | :lost_spelling(_, _) | :changed_answer(_)) {
    any Rehearsal.run_unless_damaged(given, chain) returned passed {
      given == samples and chain == candidate.chain and match result {
        some(:collision) => field.identifier and not collisions.find(passed).is_empty()
        some(:lost_spelling(quirk, journey)) =>
          field.identifier and passed.journeys.has(journey) and spelling.loses(journey, quirk)
        else => not originals.keep_answers(field.column, passed, fixed)
      }
    }
  }

  if candidate.is_oversized { return :too_many_digits }
  rehearsed = Rehearsal.run_unless_damaged(samples, candidate.chain) catch e {
    return :damaged(e.journey)
  }

  if field.identifier {
    if not collisions.find(rehearsed).is_empty() { return :collision }
    for quirk in Quirk.all {
      loss = spelling.find_loss(rehearsed, quirk) else continue
      return :lost_spelling(quirk, rehearsed.journeys[loss.rows[0]])
    }
  }

  if originals.first_culprit(field.column, rehearsed, fixed) is some(culprit) {
    return :changed_answer(culprit)
  }

  if field.headroom is some(headroom)
      and not has_room(:storage(candidate.storage), samples, headroom) {
    return :no_room(headroom)
  }

  none
}
