// Finds the identifiers that keep their value but lose their leading zeros, or a fragile spelling.
import ./number { has_leading_zeros, is_fragile }
import ./rehearsal { Rehearsal }

// What a spelling can have that its number doesn't. One that has both counts for its leading zeros.
pub type Quirk = leading_zeros | fragile

fn quirk_of(text: Str) -> Quirk? {
  if has_leading_zeros(text) { :leading_zeros } else if is_fragile(text) { :fragile } else { none }
}

// The stage that drops the quirk, and the identifiers' positions in the rehearsal.
pub data Loss { stage: Int, rows: List<Int> } where not rows.is_empty()

// A value that isn't preserved is left out, since it's reported as damaged.
pub fn find_loss(rehearsal: Rehearsal, quirk: Quirk) -> Loss? {
  claim every at, journey in rehearsal.journeys {
    (result is some(loss) and loss.rows.has(at))
      == (journey.is_preserved() and match quirk {
        :leading_zeros => not journey.keeps_leading_zeros()
        :fragile => journey.keeps_leading_zeros() and not journey.keeps_spelling()
      })
  }

  // The stage was given each of them as it was spelled, and didn't hold it that way.
  claim if result is some(loss) {
    every at in loss.rows {
      rehearsal.journeys.get(at) is some(journey)
        and journey.received_by(loss.stage) == :verbatim(journey.sample.original)
        and journey.held[loss.stage] != :verbatim(journey.sample.original)
    }
  }

  stage = try rehearsal.chain.find_where(format => not format.keeps_spelling())
  rows = List.filled_by(rehearsal.journeys.size, at => at).filter(at => {
    journey = rehearsal.journeys[at]
    quirk_of(journey.sample.original.text) == quirk and journey.is_preserved()
  })

  if rows.is_empty() { none } else { Loss { stage, rows } }
}
