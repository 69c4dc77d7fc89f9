// Passes all of a field's values through a chain.
import ./journey { Chain, Journey, Sample }

pub type Rehearsal { pub readonly chain: Chain, pub readonly journeys: List<Journey> }
  claim every journey in @journeys { journey.held.size == @chain.size }

pub fn Rehearsal.run(samples: [Sample], chain: Chain) -> Rehearsal {
  // No value is left out.
  claim result.chain == chain and result.journeys.size == samples.size
  claim every at, sample in samples { result.journeys[at].sample == sample }

  Rehearsal { chain, journeys: samples.map(sample => Journey.rehearse(sample, chain)) }
}

pub fn Rehearsal.preserves_all(self) -> Bool { @journeys.all(journey => journey.is_preserved()) }
