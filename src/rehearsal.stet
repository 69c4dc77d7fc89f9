// Passes all of a field's values through a chain.
import ./journey { Chain, Journey, Sample }

pub type Rehearsal { pub readonly chain: Chain, pub readonly journeys: List<Journey> }
  where every at in 1..journeys.size { journeys[at - 1].sample.line < journeys[at].sample.line }
  claim every journey in @journeys { journey.held.size == @chain.size }
  claim every journey in @journeys { journey.is_verbatim_until_read(@chain) }

pub fn Rehearsal.run(samples: [Sample], chain: Chain) -> Rehearsal {
  // No value is left out.
  claim result.chain == chain and result.journeys.size == samples.size
  claim every at, journey in result.journeys {
    journey.sample == samples[at] and Journey.rehearse(samples[at], chain) returned journey
  }

  Rehearsal { chain, journeys: samples.map(sample => Journey.rehearse(sample, chain)) }
}

// Passes the same values through another chain.
pub fn Rehearsal.rerun(self, chain: Chain) -> Rehearsal {
  claim result.chain == chain and result.journeys.size == @journeys.size
  claim every at, journey in result.journeys {
    journey.sample == @journeys[at].sample
      and Journey.rehearse(@journeys[at].sample, chain) returned journey
  }

  Rehearsal { chain, journeys: @journeys.map(each => Journey.rehearse(each.sample, chain)) }
}

pub data Damaged { journey: Journey }

// Like `run`, but fails at the first value that isn't preserved.
pub fn Rehearsal.run_unless_damaged(samples: [Sample], chain: Chain) -> Rehearsal {
  claim if succeeds {
    result.chain == chain and result.journeys.size == samples.size
  }

  claim if succeeds {
    every at, journey in result.journeys {
      journey.sample == samples[at]
        and Journey.rehearse(samples[at], chain) returned journey
        and journey.is_preserved()
    }
  }

  // It only fails for a value that this chain did damage.
  claim if fails Damaged { journey } {
    samples.has(journey.sample)
      and Journey.rehearse(journey.sample, chain) returned journey
      and not journey.is_preserved()
  }

  var journeys = List<Journey>()
  for sample in samples {
    journey = Journey.rehearse(sample, chain)
    if not journey.is_preserved() { fail Damaged { journey } }
    journeys.push(journey)
  }

  Rehearsal { chain, journeys }
}

pub fn Rehearsal.preserves_all(self) -> Bool {
  claim result == every journey in @journeys { journey.is_preserved() }

  @journeys.all(journey => journey.is_preserved())
}

// Returns, for each stage, the positions of the values that are blamed on it.
pub fn Rehearsal.damaged_by_stage(self) -> List<List<Int>> {
  claim result.size == @chain.size
  claim every at, journey in @journeys {
    journey.is_preserved() or result.any(damaged => damaged.has(at))
  }

  claim every stage, damaged in result {
    every at in damaged {
      0 <= at < @journeys.size
        and Journey.damaging_stage(@journeys[at], @chain) returned some(stage)
        and every other in 0..stage { not result[other].has(at) }
    }
  }

  var damaged_at = List.filled(@chain.size, List<Int>())
  for at, journey in @journeys {
    if journey.damaging_stage(@chain) is some(stage) { damaged_at[stage].push(at) }
  }

  damaged_at
}

// The position of the value that's on this line of the dataset, unless that cell was empty.
pub fn Rehearsal.row_on(self, line: Size) -> Int? {
  claim if result is some(row) { 0 <= row < @journeys.size }
  claim every row, journey in @journeys { (journey.sample.line == line) == (result == row) }

  proof @lines_rise()
  row = @journeys.partition_point(each => each.sample.line < line)
  if @journeys.get(row)?.sample.line == line { row } else { none }
}

pub proof fn Rehearsal.lines_rise(self) {
  claim every later in 0..@journeys.size {
    every at in 0..later { @journeys[at].sample.line < @journeys[later].sample.line }
  }
}
