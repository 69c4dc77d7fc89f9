// A format that could take the place of the planned ones.
import ./formats { Export, Format, Storage }
import ./journey { Chain }

// A storage type, and perhaps the export to use with it, as in "int32" or "double %.15g".
pub data Offer { storage: Storage, export: Export? = none }

// What's on offer if the plan doesn't say. Each float has the most digits that it always keeps.
pub const usual_offers: List<Offer> = [
  Offer { storage: :integer(:int8), export: :exact },
  Offer { storage: :integer(:int16), export: :exact },
  Offer { storage: :integer(:int32), export: :exact },
  Offer { storage: :float, export: :printf(:general, 6) },
  Offer { storage: :integer(:int64), export: :exact },
  Offer { storage: :double, export: :printf(:general, 15) },
  Offer { storage: :text, export: :exact },
]

pub Offer is FromText {
  misfit = "must be a storage type and an optional export, such as int32 or double %.15g"

  fn read(text: Str) -> Offer? {
    if Storage.read(text) is some(storage) { return Offer { storage } }
    (first, second) = text.cut_last(' ')
    Offer { storage: try Storage.read(first), export: try Export.read(try second) }
  }
}

pub Offer is Shown {
  fn text(self) -> Text {
    name = "{Format.storage(@storage)}"
    if @export is some(export) { "{name} {Format.export(export)}" } else { name }
  }
}

// Replaces each planned format of the same kind. If there's none to replace, the offered one is
// added, since it would otherwise pass without being tried.
pub fn Offer.applied_to(self, planned: Chain) -> Chain {
  claim result.has(:storage(@storage))
  claim if @export is some(export) { result.has(:export(export)) }

  // Each format is the offer's, or a planned export that the offer has no replacement for.
  claim every format in result {
    match format {
      :storage(storage) => storage == @storage
      :export(export) => if @export is none { planned.has(format) } else { @export == export }
    }
  }

  // No such export is left out, since an offer could then pass that the real chain would damage.
  claim if @export is none {
    every format in planned { format is :storage(_) or result.has(format) }
  }

  var chain = planned.map(format => @replacing(format))
  if not chain.has(:storage(@storage)) { chain.insert(0, :storage(@storage)) }
  if @export is some(export) { chain.push_unique(:export(export)) }
  chain
}

fn Offer.replacing(self, planned: Format) -> Format {
  match planned {
    :storage(_) => :storage(@storage)
    :export(export) => :export(@export else export)
  }
}
