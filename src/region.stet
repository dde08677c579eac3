// The part of the world that the user asks for.
import ./angles { Latitude, Longitude, degree, full_turn, pole }

type Width = Int where 0 <= it <= full_turn

// A region reaches east from `west` by `width`, and includes its borders.
pub data Region { north: Latitude, south: Latitude, west: Longitude, width: Width }
  where south <= north

pub const world = Region { north: pole, south: -pole, west: 180 * degree, width: full_turn }

// A point that's within the allowance of a border is on it.
pub spec fn Region.has_latitude(self, latitude: Int, allowed: Int) -> Bool {
  @south - allowed <= latitude <= @north + allowed
}

pub spec fn Region.has_longitude(self, longitude: Int, allowed: Int) -> Bool {
  @eastward(longitude, allowed) <= @width + 2 * allowed
}

// How far east a longitude is of the first that's on the western border.
pub spec fn Region.eastward(self, longitude: Int, allowed: Int) -> Int {
  (longitude - @west + allowed).floor_mod(360_000_000)
}

// People count longitudes either way from Greenwich, so -170 and 190 are the same.
type TypedLongitude = Int where -full_turn <= it <= full_turn

Region is Shown {
  fn text(self) -> Text {
    west = if @west + @width > full_turn { @west - full_turn } else { @west }
    [@north, west, @south, west + @width].map(angle => angles.text(angle)).join(",")
  }
}

pub Region is FromText {
  misfit = "must be NORTH,WEST,SOUTH,EAST in degrees, such as -10,160,-50,-170"

  fn read(text: Str) -> Region? {
    [some(north), some(west), some(south), some(east)] =
      text.split(',').map(part => angles.parse(part)) else return none
    span = (try TypedLongitude.of(east)) - (try TypedLongitude.of(west))
    if south > north or span.abs() > full_turn { return none }

    Region {
      north: try Latitude.of(north),
      south: try Latitude.of(south),
      west: angles.eastward(0, west),
      width: if span.abs() == full_turn { full_turn } else { angles.eastward(west, east) },
    }
  }
}
