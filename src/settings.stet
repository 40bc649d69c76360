// The options that both reports go by.
import ./fuel { Lot }
import ./risk { Percent, Winters }

pub data Settings {
  tolerance: Percent,
  warning_tolerance: Percent,
  winters: Winters,
  seed: Int,
  lot: Lot = 1,
}
