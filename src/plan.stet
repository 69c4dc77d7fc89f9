// The proposed migration, which the user writes in JSON.
import json { Json }
import ./comparisons { Comparison }
import ./digits { Digits }
import ./journey { Chain, Sample }
import ./offer { Offer }
import ./room { Headroom }
import ./stages { FixedStages }

// Every field has one format for each stage.
pub type Plan {
  pub readonly stages: Stages,
  pub readonly fixed: List<Text> = [],
  pub readonly fields: Fields,
  pub readonly offered: List<Offer>? = none,
}

pub data Field {
  column: Text,
  formats: Chain,
  identifier: Bool = false,
  comparisons: List<Comparison> = [],
  headroom: Headroom? = none,
}

pub type Stages = List<Text> where it.size > 0
pub type Fields = List<Field> where it.size > 0

Plan is Json { null_is_none = false }
Field is Json { null_is_none = false }

pub data Invalid { message: Text }

pub fn Plan.parse(source: [u8]) -> Plan {
  claim if succeeds {
    every field in result.fields {
      field.formats.size == result.stages.size and every comparison in field.comparisons {
        if comparison.operand is :column(name) { result.columns().has(name) }
      }
    }
  }

  // A comparison's column can only mean one field.
  claim if succeeds {
    every at, field in result.fields {
      every earlier in 0..at { result.fields[earlier].column != field.column }
    }
  }

  // A field's name is never taken for a number.
  claim if succeeds {
    every field in result.fields {
      every comparison in field.comparisons {
        if comparison.operand is :threshold(numeral) { not result.columns().has(numeral.text) }
      }
    }
  }

  claim if succeeds {
    every name in result.fixed { result.stages.has(name) }
  }

  plan = json.decode_strict<Plan>(source) catch e { fail Invalid { message: "{e}" } }
  check_distinct("stage", plan.stages)
  check_distinct("column", plan.columns())
  for name in plan.fixed {
    if not plan.stages.has(name) {
      fail Invalid { message: "\"{name}\" is fixed, but isn't a stage" }
    }
  }

  for field in plan.fields { plan.check_field(field) }
  plan
}

pub fn Plan.columns(self) -> List<Text> {
  claim result.size == @fields.size and every at, field in @fields { result[at] == field.column }

  @fields.map(field => field.column)
}

// Whether the column is on the right of one of this field's comparisons.
pub fn Field.is_compared_with(self, column: Str) -> Bool {
  @comparisons.any(each => each.operand is :column(name) and name == column)
}

// What's on offer for a field that has these values.
pub fn Plan.offers_for(self, samples: [Sample]) -> List<Offer> {
  claim result
    == if @offered is some(listed) {
      listed
    } else if samples.any(sample => sample.original.places() > 0) {
      [offer.usual_decimal] + offer.usual_offers
    } else {
      offer.usual_offers
    }

  if @offered is some(listed) { return listed }
  var offers = copy offer.usual_offers
  if Digits.of(samples).places > 0 { offers.insert(0, offer.usual_decimal) }
  offers
}

pub fn Plan.fixed_stages(self) -> FixedStages {
  claim every stage, name in @stages { result.has(stage) == @fixed.has(name) }
  claim every stage in result.positions { 0 <= stage < @stages.size }

  positions = List.filled_by(@stages.size, stage => stage)
  FixedStages { positions: positions.filter(stage => @fixed.has(@stages[stage])) }
}

fn check_distinct(kind: Str, names: [Text]) {
  for at, name in names {
    if names[..at].has(name) {
      fail Invalid { message: "the {kind} \"{name}\" is listed twice" }
    }
  }
}

fn Plan.check_field(self, field: Field) {
  if field.formats.size != @stages.size {
    fail Invalid { message: "{field.column} needs one format for each stage: {@stages.join(", ")}" }
  }

  for comparison in field.comparisons {
    if comparison.operand is :column(name) and not @columns().has(name) {
      fail Invalid {
        message: "{field.column} is compared with \"{name}\", which isn't a number or a field",
      }
    }

    if comparison.operand is :threshold(numeral) and @columns().has(numeral.text) {
      fail Invalid {
        message: "{field.column} is compared with \"{numeral.text}\", which is both a number and a "
          + "field: rename that column, or spell the number another way",
      }
    }
  }
}
