// Angles are whole millionths of a degree, as they are in GRIB.

pub const degree = 1_000_000
pub const pole = 90 * degree
pub const full_turn = 360 * degree

// Two angles can differ by this much just because each was rounded or cut short to millionths.
// That's about 22 cm on the ground.
pub const rounding = 2

// How far apart two angles may be, and still be the same.
pub type Allowance = Int where rounding <= it <= degree / 1000

// A file's angles are within two turns of 0, and this also holds their differences.
pub type Angle = Int where -4 * full_turn <= it <= 4 * full_turn

pub type Latitude = Int where -pole <= it <= pole
pub type Longitude = Int where 0 <= it < full_turn  // East of Greenwich.

type Degrees = Decimal(6)

// Returns how far `to` lies to the east of `from`.
pub fn eastward(from: Angle, to: Angle) -> Longitude { (to - from).floor_mod(full_turn) }

// For a direction in which points are this far apart. It covers writers that keep their angles in
// 32-bit floats, or in a few decimals.
pub fn allowance(spacing: Int) -> Allowance {
  claim every error: Int {
    (error <= result) == (error <= 2 or (100 * error <= spacing and error <= 1000))
  }

  (spacing / 100).clamp(rounding, degree / 1000)
}

pub fn is_close(a: Angle, b: Angle, allowed: Allowance) -> Bool { (a - b).abs() <= allowed }

pub fn is_same_meridian(a: Angle, b: Angle, allowed: Allowance) -> Bool {
  claim result == are_within(a, b, allowed)

  min(eastward(a, b), eastward(b, a)) <= allowed
}

// Whether two longitudes are at most so far apart, either way round the world.
pub spec fn are_within(a: Int, b: Int, distance: Int) -> Bool {
  (b - a + distance).floor_mod(360_000_000) <= 2 * distance
}

// Returns the angle that some steps cover. A spacing that's close to a whole number of seconds of
// arc, as a third of a degree is, is taken to be just that, so that its rounding doesn't add up.
pub fn steps(spacing: Angle, count: Int) -> Int {
  require 0 <= count <= full_turn

  seconds = (spacing * 3600 + degree / 2).floor_div(degree)
  is_whole = (from_seconds(seconds) - spacing).abs() <= rounding
  if is_whole { from_seconds(seconds * count) } else { spacing * count }
}

// Nine seconds of arc are 2,500 millionths of a degree. It rounds to the nearest.
fn from_seconds(seconds: Int) -> Int {
  require -(1 << 51) < seconds < 1 << 51

  (seconds * 2500 + 4).floor_div(9)
}

pub fn parse(degrees: Str) -> Int? { Degrees.read(degrees)?.units }

pub fn text(angle: Int) -> Text { Degrees.units(angle).text().without_trailing_zeros() }

pub fn latitude_text(latitude: Angle) -> Text {
  if latitude < 0 { "{text(-latitude)}S" } else { "{text(latitude)}N" }
}

pub fn longitude_text(longitude: Longitude) -> Text {
  if longitude > full_turn / 2 { "{text(full_turn - longitude)}W" } else { "{text(longitude)}E" }
}
