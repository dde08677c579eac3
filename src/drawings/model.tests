// A plain model of NOTES.md's rules for orientations and moves, which counts each point in each
// orientation. It's told where the values are, so it knows nothing of fillers.
//
// Its job is to check the rules themselves, so it calls none of the program's code, and mustn't.
// plain.tests has another job: it checks whole outputs and fillers on grids of many sizes, and
// shares some of the program's decisions.
import ../samples { Order, label }
import ../trial { Surface }
import ./drawing { Area, Drawing }

pub data Tally { mode: u8, start: Int, on_land: Int, at_sea: Int, offshore: Int, bare_land: Int }

pub fn Tally.wrong(self) -> Int { @at_sea + @bare_land }

// Returns every orientation, in the order that settles ties. The described one is first.
pub fn tallies(drawn: Drawing, described: Order) -> List<Tally> {
  modes = List.filled_by(16, i => u8(16 * i))
  modes
    .sorted_by(mode => (mode ^ described.mode).count_ones())
    .flat_map(mode => tallies_in(drawn, Order { ..described, mode }, 36))
}

pub fn tally(drawn: Drawing, described: Order) -> Tally { tallies_in(drawn, described, 1)[0] }

// Returns so many starts in the described mode, going east from the described one.
fn tallies_in(drawn: Drawing, described: Order, starts: Int) -> List<Tally> {
  has_value = drawn.order.sample((y, x) => u64(Int(drawn.values.has(y, x)))).codes
  near_land = Area.where_true((y, x) => drawn.land.is_near(y, x))
  order = Order { ..described, start: 0 }
  places = order.sample((y, x) => if x.abs() == 360 { none } else { label(y, x) }).codes
  List.filled_by(starts, roll => {
    start = (described.start + 10 * roll).floor_mod(360)
    var tally = Tally { mode: order.mode, start, on_land: 0, at_sea: 0, offshore: 0, bare_land: 0 }
    for i, place in places {
      at = Int(place else continue)
      moved = at / 36 * 36 + (at + start / 10) % 36
      if has_value[i] == 0 {
        tally.bare_land += Int(drawn.land.points[moved])
      } else if drawn.land.points[moved] {
        tally.on_land += 1
      } else {
        tally.at_sea += 1
        tally.offshore += Int(not near_land.points[moved])
      }
    }

    tally
  })
}

// How many values each start in the field's own scanning mode puts at sea, from its true one.
pub fn values_at_sea(drawn: Drawing, shift: Int) -> Int {
  Area
    .where_true((y, x) => {
      drawn.order.south <= y <= drawn.order.north
        and drawn.values.has(y, x)
        and not drawn.land.has(y, x + shift)
    }).points
    .count(is_at_sea => is_at_sea)
}

pub fn Tally.correlation(self, points: Int) -> F64 {
  (values, land) = (@on_land + @at_sea, @on_land + @bare_land)
  spread = values * (points - values) * land * (points - land)
  if spread == 0 { 0.0 } else { F64(@on_land * points - values * land) / F64(spread).sqrt() }
}

pub fn best_on_land(tallies: [Tally]) -> Tally {
  tallies.min_by(tally => tally.wrong()) else panic("there are some")
}

fn best_at_sea(tallies: [Tally]) -> Tally {
  tallies.min_by(tally => -tally.wrong()) else panic("there are some")
}

fn is_more_like_sea(tallies: [Tally], order: Order) -> Bool {
  points = 36 * order.header().rows
  -best_at_sea(tallies).correlation(points) > best_on_land(tallies).correlation(points)
}

// Whether it has values on just the water in some orientation, and on just the land in none.
pub fn is_just_water(tallies: [Tally], order: Order) -> Bool {
  best_at_sea(tallies).wrong() == 36 * order.header().rows and best_on_land(tallies).wrong() > 0
}

pub fn has_inshore_start(tallies: [Tally]) -> Bool { tallies.any(tally => tally.offshore == 0) }

pub fn keeps_to_land(tallies: [Tally]) -> Bool {
  best = best_on_land(tallies)
  7 * best.at_sea <= best.on_land or has_inshore_start(tallies)
}

// Whether it has values on just the land, or just the water, in some orientation.
pub fn fits_exactly(drawn: Drawing, described: Order) -> Bool {
  tallies = tallies(drawn, described)
  best_on_land(tallies).wrong() == 0 or is_just_water(tallies, described)
}

// Returns none if it has no coastline.
pub fn surface(drawn: Drawing, tallies: [Tally], described: Order) -> Surface? {
  points = 36 * described.header().rows
  if is_more_like_sea(tallies, described) {
    if -best_at_sea(tallies).correlation(points) < 0.6 { return none }
    if is_just_water(tallies, described) { return :sea }
    if not (drawn.is_land_product and keeps_to_land(tallies)) { return :sea }
  }

  needed = if drawn.is_land_product { 0.25 } else { 0.6 }
  if best_on_land(tallies).correlation(points) >= needed { :land } else { none }
}

pub type Ruling = stands | no_coastline | turn(before: Int, to: Tally, after: Int)

pub fn ruling(drawn: Drawing, described: Order) -> Ruling {
  tallies = tallies(drawn, described)
  points = 36 * described.header().rows
  is_at_sea = (surface(drawn, tallies, described) else return :no_coastline) is :sea
  best = if is_at_sea { best_at_sea(tallies) } else { best_on_land(tallies) }

  (given, starts) = (tallies[0], tallies.filter(tally => tally.mode == best.mode))
  (before, fewest) = if is_at_sea {
    (points - given.wrong(), points - best.wrong())
  } else {
    (given.wrong(), best.wrong())
  }

  crossings = Area
    .where_true((y, x) => {
      described.south <= y <= described.north and drawn.land.has(y, x) != drawn.land.has(y, x + 10)
    }).points
    .count(is_crossing => is_crossing)
  is_next_column = given.mode == best.mode and (given.start - best.start).abs() is 10 | 350
  if before == fewest { return :stands }
  if is_next_column and fewest > 0 and 4 * (before - fewest) <= crossings { return :stands }
  if is_at_sea { return :turn(before, best, fewest) }

  if given.mode == best.mode and given.offshore == 0 and starts.all(start => start.at_sea > 0) {
    return :stands
  }

  inshore = starts.filter(start => start.wrong() < before and start.offshore == 0)
  named = inshore.min_by(start => start.wrong()) else best
  :turn(before, named, named.wrong())
}

// Returns the best move from an order, if it's a clear gain and the field would stand there.
pub fn move_from(drawn: Drawing, unmoved: Order) -> Order? {
  moves = unmoved.norths().map(north => (tally(drawn, unmoved.with_north(north)), north))
  (best, north) = moves.min_by(((tally, at)) => (tally.offshore, tally.at_sea, tally.wrong(), -at))
    else panic("there are some")
  (given, moved) = (tally(drawn, unmoved), unmoved.with_north(north))
  if best.at_sea >= given.at_sea { return none }
  if 8 * best.offshore >= given.offshore and best.wrong() > 0 { return none }
  if ruling(drawn, moved) is :stands and surface(drawn, tallies(drawn, moved), moved) == :land {
    moved
  } else {
    none
  }
}

// Returns the northernmost rows where it has values on just the land, if that's a gain.
fn exact_move(drawn: Drawing, unmoved: Order, turned: Order) -> Order? {
  moves = turned.norths().map(north => turned.with_north(north))
  moved = try moves.first_where(order => tally(drawn, order).wrong() == 0)
  if tally(drawn, unmoved).at_sea > 0 and tally(drawn, moved).on_land < 36 * moved.header().rows {
    moved
  } else {
    none
  }
}

// Whether it's the best of all, and would be named for a description with no value offshore.
fn is_named_for_inshore(tallies: [Tally]) -> Bool {
  (given, inshore) = (tallies[0], tallies.filter(tally => tally.offshore == 0))
  given.wrong() == best_on_land(tallies).wrong() and inshore.any(other => {
    other.mode != given.mode
      and other.wrong() > given.wrong()
      and not inshore.any(own => own.mode == given.mode and own.wrong() < other.wrong())
  })
}

pub fn named_move(drawn: Drawing, described: Order, ruling: Ruling) -> Order? {
  if described.norths().size == 1 { return none }
  surface = surface(drawn, tallies(drawn, described), described)
  if surface is not none and fits_exactly(drawn, described) {
    return if ruling is :stands { none } else { exact_move(drawn, described, described) }
  }

  var starts: List<Order> = [described]
  if ruling is :turn(_, to, _) {
    starts.push(Order { ..described, mode: to.mode, start: to.start })
  }

  for start in starts {
    if (exact_move(drawn, start, start) else exact_move(drawn, start, start.upside_down()))
        is some(moved) {
      return moved
    }
  }

  if surface == :sea {
    return if ruling is :stands { none } else { move_from(drawn, described) }
  }

  for start in starts {
    moved = move_from(drawn, start) else continue
    if not (surface == :land and is_named_for_inshore(tallies(drawn, start))) { return moved }
  }

  none
}

// Whether the description gives two different values to one place.
pub fn has_edge_conflict(codes: [u64?], described: Order) -> Bool {
  var seen = Map<u64?, u64?>()
  for i, place in described.sample(label).codes {
    if seen.get_or_insert(place, codes[i]) != codes[i] { return true }
  }

  false
}

// Whether it has gaps, and values at sea as it's described, and isn't just the water there.
pub fn shows_misplacement(drawn: Drawing, described: Order) -> Bool {
  given = tally(drawn, described)
  points = 36 * described.header().rows
  0 < given.at_sea and given.at_sea + given.on_land < points and given.wrong() < points
}

// Whether its values keep to the land, or match the sea exactly.
pub fn is_plainly_coastal(drawn: Drawing, described: Order) -> Bool {
  tallies = tallies(drawn, described)
  is_just_water(tallies, described)
    or (surface(drawn, tallies, described) == :land and keeps_to_land(tallies))
}

// Whether an outline's own gaps are as good a sign of coasts as those of the crop inside it.
pub fn could_be_coasts(drawn: Drawing, described: Order, crop: Tally) -> Bool {
  (tallies, points) = (tallies(drawn, described), 36 * described.header().rows)
  is_plainly_coastal(drawn, described)
    or (surface(drawn, tallies, described) == :land
      and best_on_land(tallies).correlation(points) >= max(0.6, crop.correlation(points)))
}
