// The pen puts every coordinate on a tenth of a unit. A notch is such a place as a whole number.

// The notches from 0 up are 0.0, 0.1 and so on, and those from -1 down are -0.0, -0.1 and so on.
// The pen leaves both zeros, and which way an arm coils can depend on which it left.
pub type Notch = Int where -40_001 <= it <= 40_000

pub fn place_of(notch: Notch) -> F64 {
  if notch >= 0 { F64(notch) / 10.0 } else { -(F64(-1 - notch) / 10.0) }
}

// It's none for a place between two notches, which only a saved drawing from elsewhere could have.
pub fn notch_at(place: F64) -> Notch? {
  claim if result is some(notch) { identical(place_of(notch), place) }

  tenths = try (place.abs() * 10.0).round().to_int(low: 0, high: 40_000)
  notch = if place.bits() >> 63 == 0 { tenths } else { -1 - tenths }
  if place_of(notch).bits() == place.bits() { some(notch) } else { none }
}
