// Turns pressures into rises, and corrects those for the air's temperature. Warm air is thin, so
// the same ride measures 1% shorter for every 3 °C that the shaft has warmed since it was surveyed.
// That change of scale is its drift.

import ./calendar { hour_length }
import ./spans { Millimeters }

// What to multiply a measured rise by, in 100,000ths.
pub type Scale = Int

pub const unit_scale = 100_000

// Each ride corrects a quarter of the scale's error, and less if it's not well over this long.
const damping = 4
const telling_rise = 15_000

// A shaft that swings by 3 °C each way in a day changes the scale this much, and this fast.
pub const max_drift = 2100
const hourly_drift = 330

// A ride isn't placed by itself if the temperature may have put it off by more than this.
pub const max_blur = 500

// The height over which pressure falls by a factor of e, in air at 20 °C.
const scale_height = 8_581_000.0

pub fn rise_between(start_pressure: Int, end_pressure: Int) -> Millimeters {
  rise = scale_height * (F64(start_pressure) / F64(end_pressure)).ln()
  rise.round().to_int() else panic("a pressure is always positive")
}

pub fn scaled(rise: Millimeters, scale: Scale) -> Millimeters { rise * scale / unit_scale }

// Returns what to take off the scale, after a ride that ended `miss` above its landing.
pub fn scale_error(rise: Millimeters, miss: Millimeters) -> Scale {
  unit_scale * miss * rise / (rise.pow(2) + telling_rise.pow(2)) / damping
}

// Returns how far the scale may drift in this time.
pub fn drift_in(duration: Int) -> Scale { min(hourly_drift * duration / hour_length, max_drift) }

// Returns how far off the scale may still be, once a ride has corrected it.
pub fn doubt_after(doubt: Scale, rise: Millimeters) -> Scale {
  doubt - scale_error(rise, scaled(rise, doubt))
}
