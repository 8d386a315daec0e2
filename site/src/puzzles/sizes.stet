// The sizes in which a fresh puzzle can be ordered.
import ./recipe { Recipe }

pub table MillSize | label: Str {
  small            | "Workshop"
  medium           | "Mill Floor"
  large            | "Whole Mill"
}

pub fn MillSize.recipe(self) -> Recipe {
  match self {
    :small => Recipe { machines: [:loom, :spinner], breaks: [1, 1, 1, 1, 2, 2], remarks: 4 }
    :medium => Recipe {
      machines: [:loom, :spinner, :vat],
      breaks: [1, 1, 1, 1, 1, 1, 2, 2],
      remarks: 5,
    }
    :large => Recipe {
      machines: [:loom, :spinner, :vat, :boiler],
      breaks: [1, 1, 1, 1, 1, 1, 1, 1, 2, 2, 2],
      remarks: 6,
    }
  }
}
