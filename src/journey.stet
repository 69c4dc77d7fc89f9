// Passes one value through a chain of formats, and judges what comes out.
import ./formats { Format }
import ./value { Numeral, Value }

// The format at each stage.
pub type Chain = List<Format> where it.size > 0

// A supplied value, and the line of the dataset that it's on.
pub data Sample { line: Size, original: Numeral }

// A sample, and what each stage held for it.
pub type Journey { pub readonly sample: Sample, pub readonly held: List<Value> }
  claim @held.size > 0

  // A rejected value goes no further.
  claim every stage in 1..@held.size {
    if @held[stage - 1] == :rejected { @held[stage] == :rejected }
  }

pub fn Journey.rehearse(sample: Sample, chain: Chain) -> Journey {
  claim result.sample == sample and result.held.size == chain.size

  // Each stage applies its own format to what the one before it held.
  claim every stage, held in result.held {
    Value.converted(result.received_by(stage), chain[stage]) returned held
  }

  claim result.is_verbatim_until_read(chain)

  start = Value.verbatim(sample.original)
  var held = List<Value>()
  held.reserve(chain.size)
  for format in chain {
    next = if held.last() is some(last) { last.converted(format) } else { start.converted(format) }
    held.push(next)
  }

  Journey { sample, held }
}

pub spec fn Journey.received_by(self, stage: Int) -> Value {
  if stage == 0 { :verbatim(@sample.original) } else { @held[stage - 1] }
}

// Whether the value stays as it was written just until a stage reads it as a number.
pub spec fn Journey.is_verbatim_until_read(self, chain: Chain) -> Bool {
  read_at = chain.find_where(format => format.reads_number()) else chain.size
  every stage, held in @held { (held == :verbatim(@sample.original)) == (stage < read_at) }
}

pub fn Journey.final(self) -> read Value { @held[@held.size - 1] }

pub fn Journey.is_exact_at(self, stage: Int) -> Bool {
  @held[stage].equals(@sample.original.number)
}

pub fn Journey.is_preserved(self) -> Bool {
  // A value is preserved just when its final decimal value equals the original.
  claim result == match @held[@held.size - 1] {
    :verbatim(numeral) => numeral.number == @sample.original.number
    :finite(number) => number == @sample.original.number
    :infinite(_) | :rejected => false
  }

  @final().equals(@sample.original.number)
}

// Whether rounding would still bring the original back, as it does 19.99 from 19.98999977.
fn Journey.is_right_to(self, stage: Int, places: Int) -> Bool {
  @held[stage].number() is some(held) and held.rounds_to(@sample.original.number, places)
}

fn Journey.is_tied_at(self, stage: Int, places: Int) -> Bool {
  @held[stage].number() is some(held) and held.ties_with(@sample.original.number, places)
}

// The fewest decimal places that show all of the original, and that this stage's value is wrong. A
// tie doesn't show that, since it may be a smaller error that the stage has only rounded off.
fn Journey.places_showing_damage(self, stage: Int) -> Int {
  require not @is_exact_at(stage)
  claim not @is_right_to(stage, result)

  var places = @sample.original.number.last_place()
  while @is_right_to(stage, places) or @is_tied_at(stage, places) { places += 1 }
  places
}

// The first of these stages whose error is large enough to show beside the last one's.
fn Journey.source_of_error(self, first: Int, last: Int) -> Int {
  require first <= last
  claim first <= result <= last
  claim result == first
    or @held[result - 1].number() is some(received) and not @held[result].equals(received)

  places = @places_showing_damage(last)
  for stage in first..last {
    if not @is_right_to(stage, places) { return stage }
  }

  last
}

// The first stage that does lasting damage, in the chain that this journey was rehearsed with. A
// double holds few decimals exactly, so a stage isn't blamed for an error that's too small to show
// beside the one that the value ends with.
pub fn Journey.damaging_stage(self, chain: Chain) -> Int? {
  claim (result is none) == @is_preserved()

  // The value is wrong from that stage to the end.
  claim if result is some(blamed) {
    0 <= blamed < @held.size and every stage in blamed..@held.size { not @is_exact_at(stage) }
  }

  // No stage is blamed for a number that it only passed on.
  claim if result is some(blamed) {
    @received_by(blamed).number() is some(received) and not @held[blamed].equals(received)
  }

  // Nor is one blamed unless it has been seen to change the original number itself.
  claim if result is some(blamed) {
    @received_by(blamed).equals(@sample.original.number)
      or any Value.converted(given, format) returned held {
        given == :verbatim(@sample.original)
          and format == chain[blamed]
          and not held.equals(@sample.original.number)
      }
  }

  if @is_preserved() { return none }
  original = @sample.original.number
  last_exact = @held.find_last_where(value => value.equals(original))
  wrong_from = if last_exact is some(stage) { stage + 1 } else { 0 }
  var stage = @source_of_error(wrong_from, @held.size - 1)

  // A stage that can hold the original only went wrong because of the error that it was given.
  start = Value.verbatim(@sample.original)
  while stage > wrong_from and start.converted(chain[stage]).equals(original) {
    stage = @source_of_error(wrong_from, stage - 1)
  }

  stage
}
