// Corrects measured rises for the air's temperature. Warm air is thin, so the same ride measures 1%
// shorter for every 3 °C that the shaft has warmed since it was surveyed.

import ./spans { Millimeters }

// What to multiply a measured rise by, in 100,000ths.
pub type Scale = Int

pub const unit_scale = 100_000

// Each ride corrects a quarter of the scale's error, and less if it's not well over this long.
const damping = 4
const telling_rise = 15_000

pub fn scaled(rise: Millimeters, scale: Scale) -> Millimeters { rise * scale / unit_scale }

// Returns what to take off the scale, after a ride that ended `miss` above its landing.
pub fn scale_error(rise: Millimeters, miss: Millimeters) -> Scale {
  unit_scale * miss * rise / (rise.pow(2) + telling_rise.pow(2)) / damping
}
