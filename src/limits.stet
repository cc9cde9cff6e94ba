// The limits that the scientists supply. None has a default, since they all depend on the
// instrument and the sea. README.md explains each.
import json { Json }
import ./samples { Number, Quantity }

pub type Margin = Number where it >= 0, "can't be negative"
pub type Count = Int where it >= 1, "must be at least 1"

pub data Limits {
  pressure: PressureLimits,
  temperature: PairLimits,
  salinity: PairLimits,
  samples: RunLengths,
  soak: SoakLimits,
  density: DensityLimits,
  coverage: CoverageLimits,
} where soak.max_pressure < coverage.bottom, "the soak zone must end above the planned bottom"

pub Limits is Json

pub data PressureLimits { min: Number, max: Number, max_speed: Margin }
  where min < max, "min must be below max"

pub data PairLimits { min: Number, max: Number, spike: Margin, difference: Margin, noise: Margin }
  where min < max, "min must be below max"

pub data RunLengths {
  spike: Count,      // The longest change that's still brief.
  frozen: Count,     // The shortest run of equal readings that a live sensor wouldn't give.
  diverging: Count,  // The shortest disagreement that isn't just one sensor lagging.
} where frozen >= 2, "frozen must be at least 2"

pub data SoakLimits { max_pressure: Number, swell_height: Margin, swell_period: Margin }

// Density is a constant + per_degree × temperature + per_salinity × salinity. The constant is left
// out, since densities are only compared with each other.
pub data DensityLimits { per_degree: Number, per_salinity: Margin, inversion: Margin, span: Margin }

pub data CoverageLimits { top: Number, bottom: Number, max_spacing: Margin, max_lost: Margin }
  where top < bottom, "top must be shallower than bottom"

pub fn Limits.of(self, quantity: Quantity) -> PairLimits {
  match quantity {
    :temperature => @temperature
    :salinity => @salinity
  }
}

// An unknown name is refused, so that nobody thinks they've set a limit that's being ignored.
pub fn parse(text: [u8]) -> Limits { json.decode_strict<Limits>(text) }
