// Approximate moon phases and night lengths, by the low-precision formulas in Jean Meeus's
// Astronomical Algorithms. Angles are in degrees.
import json { Json }
import time { Date }

pub type Degrees = Decimal(2)
pub type Latitude = Degrees where -90 <= it <= 90, "A latitude is from -90 to 90."
pub type Longitude = Degrees where -180 <= it <= 180, "A longitude is from -180 to 180."

// North and east are positive.
pub data Site is Json { latitude: Latitude, longitude: Longitude }

pub type Hours = Decimal(1)
pub type NightLength = Hours where 0 <= it <= 24
pub type Percent = Int where 0 <= it <= 100

pub table Darkness | label: Str | typical_moon: Percent {
  dark             | "Dark"     | 0
  half_lit         | "Half-lit" | 50
  bright           | "Bright"   | 100
}

// A night has the date of its evening. `moon` is how much of the moon's face is lit at midnight.
pub data Night { date: Date, hours: NightLength, moon: Percent, is_waxing: Bool }

pub spec fn is_among(date: Date, nights: [Night]) -> Bool {
  any night in nights { night.date == date }
}

// The sky is fully dark once the sun is this far below the horizon.
const twilight_altitude = -18.0

pub fn Night.at(site: Site, date: Date) -> Night {
  midnight = days_since_2000(site, date)
  elongation = moon_elongation(midnight)
  hours = hours_of_darkness(F64(site.latitude.units) / 100.0, sun_declination(midnight))
  Night {
    date,
    hours: Hours.units((hours * 10.0).round().to_int_clamped(0, 240)),
    moon: (50.0 * (1.0 - cos(elongation))).round().to_int_clamped(0, 100),
    is_waxing: elongation < 180.0,
  }
}

// These limits put about a third of each month's nights in each class.
pub fn Night.darkness(self) -> Darkness {
  claim (result == :dark) == (@moon < 25) and (result == :bright) == (@moon > 75)

  if @moon < 25 { :dark } else if @moon <= 75 { :half_lit } else { :bright }
}

// Far from the equator, a summer night may be too short to open the dome for.
pub fn Night.is_long_enough(self) -> Bool { @hours >= 1.0 }

// The days from noon at Greenwich on January 1, 2000 to the site's midnight at the end of `date`.
fn days_since_2000(site: Site, date: Date) -> F64 {
  F64(date.day_number()) + 1.0 - 10_957.5 - F64(site.longitude.units) / 36_000.0
}

// How far the moon is east of the sun, which is 0 when it's new and 180 when it's full.
fn moon_elongation(days: F64) -> F64 {
  mean = 297.8502 + 12.19074912 * days
  sun_anomaly = 357.5291 + 0.98560028 * days
  moon_anomaly = 134.9634 + 13.06499295 * days
  ellipses = 6.289 * sin(moon_anomaly) - 2.1 * sin(sun_anomaly)
  suns_pull = 1.274 * sin(2.0 * mean - moon_anomaly) + 0.658 * sin(2.0 * mean)
  (mean + ellipses + suns_pull).floor_mod(360.0)
}

fn sun_declination(days: F64) -> F64 {
  longitude = 280.4665 + 0.98564736 * days + 1.915 * sin(357.5291 + 0.98560028 * days)
  (sin(23.44) * sin(longitude)).asin().to_degrees()
}

fn hours_of_darkness(latitude: F64, declination: F64) -> F64 {
  // Over a day, the sine of the sun's altitude goes `swing` to either side of its middle.
  swing = cos(latitude) * cos(declination)
  middle_above_twilight = sin(latitude) * sin(declination) - sin(twilight_altitude)
  if middle_above_twilight >= swing { return 0.0 }
  if middle_above_twilight <= -swing { return 24.0 }
  (middle_above_twilight / swing).acos().to_degrees() * 24.0 / 180.0
}

fn sin(degrees: F64) -> F64 { degrees.floor_mod(360.0).to_radians().sin() }
fn cos(degrees: F64) -> F64 { degrees.floor_mod(360.0).to_radians().cos() }
