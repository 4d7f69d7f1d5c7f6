// What the options set.
import ./retentions { Retentions }
import ./window { Window }

pub type Tolerance = Duration where it >= 0s, "can't be negative"

pub const default_window = 1m
pub const default_tolerance = 10s

// Speeds are measured over `window`. A reader that's within `tolerance` is keeping up.
pub data Tuning {
  window: Window = default_window,
  tolerance: Tolerance = default_tolerance,
  retentions: Retentions = Retentions {},
}
