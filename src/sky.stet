// Estimates the rest of a day's daylight from the season and the clouds so far.
import math { tau }
import time
import ./clock { Minute, minutes_in_day }
import ./greenhouse { Latitude, Light, Longitude }

// What a cloudless sky would give in each minute of a day.
pub type ClearSky = List<ClearLight> where it.size == minutes_in_day
pub type ClearLight = Int where 0 <= it <= 2500

// The light that gets through the clouds, as a percentage of a clear sky's. Snow and bright clouds
// can take it over 100.
pub type Clearness = Int where 0 <= it <= 120

// What's assumed of an Icelandic sky before any of it has been seen.
const usual_clearness = 50

// That assumption counts for as much as this share of the day's clear light, so that a few dim
// minutes of dawn don't settle the forecast.
const weight_of_usual = 0.02

// The clouds of this many minutes ago count half as much as the present ones.
const half_life = 90.0

pub fn clear_sky(date: time.Date, latitude: Latitude, longitude: Longitude) -> ClearSky {
  // These are the first terms of Spencer's series for the sun's declination, in radians, and for
  // the equation of time, in minutes.
  year = tau * F64(date.day_of_year() - 1) / 365.0
  declination = 0.006918
    - 0.399912 * year.cos()
    + 0.070257 * year.sin()
    - 0.006758 * (2.0 * year).cos()
    + 0.000907 * (2.0 * year).sin()
    - 0.002697 * (3.0 * year).cos()
    + 0.00148 * (3.0 * year).sin()
  sundial_lead = 0.017
    + 0.428 * year.cos()
    - 7.351 * year.sin()
    - 3.349 * (2.0 * year).cos()
    - 9.362 * (2.0 * year).sin()

  noon = 720.0 - 4.0 * longitude - sundial_lead
  middle = latitude.to_radians().sin() * declination.sin()
  swing = latitude.to_radians().cos() * declination.cos()
  List.filled_by(minutes_in_day, minute => {
    hour_angle = tau * (F64(minute) + 0.5 - noon) / F64(minutes_in_day)
    clear_light(middle + swing * hour_angle.cos())
  })
}

// `height` is the sine of the sun's elevation. The direct light is Haurwitz's model, at two µmol
// for each joule. The glow starts 3° below the horizon, and is much of a midwinter day.
fn clear_light(height: F64) -> ClearLight {
  direct = if height > 0.0 { 2200.0 * height * (-0.057 / height).exp() } else { 0.0 }
  glow = 300.0 * (height + 0.05).clamp(0.0, 0.1)
  (direct + glow).round().to_int(0, 2500) else panic("the sun is at most overhead")
}

// Compares what was measured with a clear sky. Bright and recent minutes count most, and those in
// which the sensor was silent or the sun was down don't count.
pub fn clearness(clear: ClearSky, measured: [Light?]) -> Clearness {
  require measured.size <= minutes_in_day

  fading = F64(0.5).pow(1.0 / half_life)
  var seen = 0.0, possible = 0.0
  for minute, reading in measured {
    seen *= fading
    possible *= fading
    if reading is some(light) and clear[minute] > 0 {
      seen += F64(light)
      possible += F64(clear[minute])
    }
  }

  assumed = weight_of_usual * F64(clear.sum(light => Int(light)))
  if assumed == 0.0 { return usual_clearness }
  percent = (100.0 * seen + F64(usual_clearness) * assumed) / (possible + assumed)

  // A brighter spell than that won't last, so the forecast doesn't rely on it.
  percent.round().to_int_clamped(0, 120)
}

// A day's light at the sensor. The forecast starts where the measurements stop.
pub type Daylight {
  pub readonly measured: List<Light?>,
  pub readonly forecast: List<Light>,
  pub readonly clearness: Clearness,
}
  // Each minute is measured or forecast, and never both.
  claim @measured.size + @forecast.size == minutes_in_day

// `measured` has the light of each minute since midnight.
pub fn Daylight.estimate(clear: ClearSky, take measured: List<Light?>) -> Daylight {
  require measured.size <= minutes_in_day
  spec now = (old measured).size
  claim result.measured == old measured

  // A minute's forecast is a share of that same minute's clear sky, and not of an earlier one's.
  claim every minute in now..minutes_in_day {
    result.forecast[minute - now] == clear[minute] * result.clearness / 100
  }

  percent = clearness(clear, measured)
  forecast = clear[measured.size..].map(light => Light(light * percent / 100))
  Daylight { measured, forecast, clearness: percent }
}

// The light in a minute, whether measured or forecast. It's none if the sensor was silent.
pub fn Daylight.light_in(self, minute: Minute) -> Light? {
  if minute < @measured.size { @measured[minute] } else { @forecast[minute - @measured.size] }
}
