// A format that could take the place of the planned ones.
import ./formats { Export, DecimalSize, Format, Storage }
import ./journey { Chain }
import ./stages { FixedStages }

// The most digits that a decimal is sized to.
pub const max_sized_digits = 38

// Plain `decimal` is sized for each field.
pub type OfferedType = given(Storage) | decimal

// A storage type, and perhaps the export to use with it, as in "int32" or "double %.15g".
pub data Offer { storage: OfferedType, export: Export? = none }

// What's on offer if the plan doesn't say. Each float has the most digits that it always keeps.
pub const usual_offers: List<Offer> = [
  Offer { storage: :given(:integer(:int8)), export: :exact },
  Offer { storage: :given(:integer(:int16)), export: :exact },
  Offer { storage: :given(:integer(:int32)), export: :exact },
  Offer { storage: :given(:float), export: :printf(:general, 6) },
  Offer { storage: :given(:integer(:int64)), export: :exact },
  Offer { storage: :given(:double), export: :printf(:general, 15) },
  Offer { storage: :given(:text), export: :exact },
]

// What comes before those, for a field whose values are written with places.
pub const usual_decimal = Offer { storage: :decimal, export: :exact }

fn OfferedType.read(text: Str) -> OfferedType? {
  if text == "decimal" { :decimal } else { :given(try Storage.read(text)) }
}

pub Offer is FromText {
  misfit = "must be a storage type and an optional export, such as int32 or double %.15g"

  fn read(text: Str) -> Offer? {
    if OfferedType.read(text) is some(storage) { return Offer { storage } }
    (first, second) = text.cut_last(' ')
    Offer { storage: try OfferedType.read(first), export: try Export.read(try second) }
  }
}

pub Offer is Shown {
  fn text(self) -> Text {
    match @storage {
      :given(storage) => with_export("{Format.storage(storage)}", @export)
      :decimal => with_export("decimal", @export)
    }
  }
}

// An offer as it's tried for one field, and the chain that it's rehearsed as. `start` is the
// position in that chain of the plan's first stage, since the offer may add a stage before it.
pub type Candidate {
  pub readonly storage: Storage,
  pub readonly export: Export?,
  pub readonly chain: Chain,
  pub readonly start: Size,
  pub readonly is_oversized: Bool,
}

pub Candidate is Shown {
  fn text(self) -> Text { with_export("{Format.storage(@storage)}", @export) }
}

fn with_export(name: Str, export: Export?) -> Text {
  if export is some(chosen) { "{name} {Format.export(chosen)}" } else { name }
}

// Whether an offer's storage type has anywhere to go.
pub fn takes_storage(planned: Chain, fixed: FixedStages) -> Bool {
  fixed.is_empty()
    or any stage, format in planned { format is :storage(_) and not fixed.has(stage) }
}

fn takes_export(planned: Chain, fixed: FixedStages) -> Bool {
  fixed.is_empty() or any stage, format in planned { format is :export(_) and not fixed.has(stage) }
}

// Whether an offer's storage type gets a stage of its own, before the planned ones.
fn adds_storage(planned: Chain, fixed: FixedStages) -> Bool {
  fixed.is_empty() and planned.all(format => format is :export(_))
}

// `sized` is what plain `decimal` becomes for this field.
pub fn Offer.fitted_to(self, planned: Chain, fixed: FixedStages, sized: DecimalSize) -> Candidate {
  claim match @storage {
    :given(storage) => result.storage == storage and not result.is_oversized
    :decimal => result.storage == :decimal(sized) and result.is_oversized == (sized.precision > 38)
  }

  claim result.export == if takes_export(planned, fixed) { @export } else { none }
  claim result.chain == revised(planned, fixed, result.storage, result.export)

  // From `start` on, the chain has the plan's stages in order.
  claim every stage, format in planned {
    result.chain.get(result.start + stage) is some(used)
      and (used is :storage(_)) == (format is :storage(_))
  }

  storage = if @storage is :given(given) { given } else { Storage.decimal(sized) }
  export = if takes_export(planned, fixed) { @export } else { none }
  is_oversized = @storage is :decimal and sized.precision > max_sized_digits
  start = if adds_storage(planned, fixed) { 1 } else { 0 }
  Candidate {
    storage,
    export,
    chain: revised(planned, fixed, storage, export),
    start,
    is_oversized,
  }
}

// Replaces each open stage's format of the same kind. If there's none to replace and no stage is
// fixed, the offered one is added, since it would otherwise pass without being tried.
fn revised(planned: Chain, fixed: FixedStages, storage: Storage, export: Export?) -> Chain {
  claim if takes_storage(planned, fixed) {
    any stage, format in result { format == :storage(storage) and not fixed.has(stage) }
  }

  claim if export is some(offered) and takes_export(planned, fixed) {
    any stage, format in result { format == :export(offered) and not fixed.has(stage) }
  }

  // Each open stage has the offer's format, or a planned export that it has no replacement for.
  claim every stage, format in result {
    fixed.has(stage) or match format {
      :storage(used) => used == storage
      :export(used) => if export is none { planned.has(format) } else { export == used }
    }
  }

  // No such export is left out, since an offer could then pass that the real chain would damage.
  claim if export is none {
    every format in planned { format is :storage(_) or result.has(format) }
  }

  claim keeps_fixed(result, planned, fixed)

  var chain = List.filled_by(planned.size, stage => {
    match planned[stage] {
      format if fixed.has(stage) => format
      :storage(_) => Format.storage(storage)
      :export(used) => Format.export(export else used)
    }
  })

  if adds_storage(planned, fixed) { chain.insert(0, :storage(storage)) }
  if fixed.is_empty() and export is some(offered) { chain.push_unique(:export(offered)) }
  chain
}

// Whether, if any stage is fixed, the chain has just the planned stages and their fixed formats.
pub spec fn keeps_fixed(chain: [Format], planned: [Format], fixed: FixedStages) -> Bool {
  fixed.is_empty()
    or (chain.size == planned.size and every stage, format in planned {
      if fixed.has(stage) { chain[stage] == format }
    })
}
