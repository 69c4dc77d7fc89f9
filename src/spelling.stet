// Finds the identifiers that keep their value but lose their leading zeros, or a fragile spelling.
import ./journey { Journey }
import ./number { split_exponent, split_sign }
import ./rehearsal { Rehearsal }

// What a spelling can have that its number doesn't. One that has both counts for its leading zeros.
pub type Quirk = leading_zeros | fragile

// Whether, after any sign, it begins with 0 and another digit, as 007 does and 0.7 doesn't.
fn has_leading_zeros(text: Str) -> Bool { split_sign(text).1.bytes is ['0', '0'..='9', ..] }

// Whether it has a plus sign, an exponent, a point without a digit on each side or places that end
// in 0, or is -0.
fn is_fragile(text: Str) -> Bool {
  (mantissa, exponent) = split_exponent(split_sign(text).1)
  if text.starts_with("+") or exponent is not none or text == "-0" { return true }
  (whole, some(places)) = mantissa.cut('.') else return false
  whole.is_empty() or places.is_empty() or places.ends_with("0")
}

fn quirk_of(text: Str) -> Quirk? {
  if has_leading_zeros(text) { :leading_zeros } else if is_fragile(text) { :fragile } else { none }
}

// Whether the original has this quirk, and doesn't arrive as it was written.
pub spec fn loses(journey: Journey, quirk: Quirk) -> Bool {
  text = journey.sample.original.text
  journey.final() != :verbatim(journey.sample.original) and match quirk {
    :leading_zeros => has_leading_zeros(text)
    :fragile => is_fragile(text) and not has_leading_zeros(text)
  }
}

pub spec fn keeps_spelling(journey: Journey) -> Bool {
  not loses(journey, :leading_zeros) and not loses(journey, :fragile)
}

// The stage that drops the quirk, and the identifiers' positions in the rehearsal.
pub data Loss { quirk: Quirk, stage: Int, rows: List<Int> } where not rows.is_empty()

// One loss for each quirk that's lost, with the leading zeros first.
pub fn find_losses(rehearsal: Rehearsal) -> List<Loss> {
  claim every quirk: Quirk {
    if find_loss(rehearsal, quirk) is some(loss) { result.has(loss) }
  }

  claim every loss in result { find_loss(rehearsal, loss.quirk) == loss }
  claim result.is_empty()
    == every journey in rehearsal.journeys { not journey.is_preserved() or keeps_spelling(journey) }

  Quirk.all.filter_map(quirk => find_loss(rehearsal, quirk))
}

// A value that isn't preserved is left out, since it's reported as damaged.
pub fn find_loss(rehearsal: Rehearsal, quirk: Quirk) -> Loss? {
  claim every at, journey in rehearsal.journeys {
    (result is some(loss) and loss.rows.has(at))
      == (journey.is_preserved() and loses(journey, quirk))
  }

  claim if result is some(loss) { loss.quirk == quirk }

  // The stage was given each of them as it was spelled, and didn't hold it that way.
  claim if result is some(loss) {
    every at in loss.rows {
      rehearsal.journeys.get(at) is some(journey)
        and journey.received_by(loss.stage) == :verbatim(journey.sample.original)
        and journey.held[loss.stage] != :verbatim(journey.sample.original)
    }
  }

  stage = try rehearsal.chain.find_where(format => format.reads_number())
  rows = List.filled_by(rehearsal.journeys.size, at => at).filter(at => {
    journey = rehearsal.journeys[at]
    quirk_of(journey.sample.original.text) == quirk and journey.is_preserved()
  })

  if rows.is_empty() { none } else { Loss { quirk, stage, rows } }
}
