// Draws masks, and land fields whose coasts differ from theirs, and checks what's said of each.
import random
import sim
import ./any
import ./coast
import ./grid { Placement }
import ./layout { Layout, all_scans }
import ./refusal { Refusal }
import ./region
import ./memory
import ./samples { Order, Sample, any_order, is_land, label }
import ./trial { Surface }

// Some of the points of the ten-degree grid, by their labels.
data Area { points: List<Bool> }

fn Area.where_true(holds: fn(Int, Int) -> Bool) -> Area {
  Area { points: List.filled_by(19 * 36, i => holds(90 - i / 36 * 10, i % 36 * 10)) }
}

fn Area.has(self, y: Int, x: Int) -> Bool { -90 <= y <= 90 and @points[Int(label(y, x))] }

fn Area.is_near(self, y: Int, x: Int) -> Bool {
  [-10, 0, 10].any(north => [-10, 0, 10].any(east => @has(y + north, x + east)))
}

// They may overlap, lie across Greenwich or reach a pole.
fn any_boxes(count: Int, max_side: Int) -> Area {
  boxes = List.filled_by(count, _ => {
    (Sim.below(19) * 10 - 90, Sim.below(36) * 10, Sim.below(max_side), Sim.below(max_side))
  })

  Area.where_true((y, x) => boxes.any(((north, west, height, width)) => {
    0 <= north - y <= height * 10 and (x - west).floor_mod(360) <= width * 10
  }))
}

type Gaps = bitmap | nans | filler

// A mask, and a field on it, whose values may be a crop's, the sea's or any others.
data Drawing {
  land: Area,
  values: Area,
  order: Order,  // How the field is really stored, whatever a test describes it as.
  gaps: Gaps,
  is_land_product: Bool = true,
}

fn Drawing.with_values(self, values: Area) -> Drawing { Drawing { ..self, values } }

// Its values are on some or all of the land, and on none, some or all of the points next to that.
fn any_crop() -> Drawing {
  land = if Sim.below(3) == 0 { Area.where_true(is_land) } else { any_boxes(12, 7) }
  farms = if Sim.below(3) == 0 { Area.where_true((_, _) => true) } else { any_boxes(8, 16) }
  fringe = sim.one_of([0, 1, 3, 4, 4])
  values = Area.where_true((y, x) => {
    farms.has(y, x) and (land.has(y, x) or (land.is_near(y, x) and Sim.below(4) < fringe))
  })

  (north, south) = sim.one_of([(90, -90), (70, -60), (40, -20), (90, 50)])
  order = Order { ..any_order(), north, south }

  // A filler that most points have is recognized wherever the values are.
  Drawing { land, values, order, gaps: Gaps.all[Sim.below(2 + Int(is_mostly_gaps(values, order)))] }
}

fn Area.size_in(self, order: Order) -> Int {
  order.sample((y, x) => u64(Int(@has(y, x)))).codes.count(flag => flag == 1)
}

fn is_mostly_gaps(values: Area, order: Order) -> Bool {
  2 * values.size_in(order) < order.header().rows * order.header().columns
}

// A number is only taken for a filler if it can't be a lone value, and over an eighth have it.
fn is_enough_to_fill(values: Area, outline: Area, order: Order) -> Bool {
  filled = outline.size_in(order) - values.size_in(order)
  filled > 1 + Int(order.repeats_edge) and 8 * filled > outline.size_in(order)
}

fn Drawing.stored(self, order: Order) -> Sample {
  gap: u64? = match @gaps {
    :bitmap => none
    :nans => 0x7fc0_0000
    :filler => 9999
  }

  sample = order.sample((y, x) => if @values.has(y, x) { 1 + label(y, x) } else { gap })
  Sample {
    ..sample,
    width: 32,
    is_float: @gaps is :nans,
    discipline: 2 * u8(Int(@is_land_product)),
  }
}

type Outcome = confirmed | unconfirmed | held_back(Text) | refused

fn Drawing.outcome(self, described: Order) -> Outcome { @outcome_of(@stored(@order), described) }

// For another field on the same mask.
fn Drawing.outcome_of(self, field: Sample, described: Order) -> Outcome {
  mask = memory.read_mask(Order {}.sample((y, x) => u64(Int(@land.has(y, x)))).message())
  message = Sample { ..field, header: described.header() }.message()
  aligned = memory.aligned(message, mask, region.world) catch Refusal(refusal) {
    return if refusal is :wrong_orientation(report) { :held_back(report) } else { :refused }
  }

  if aligned.is_confirmed { :confirmed } else { :unconfirmed }
}

// How many values each start in the field's own scanning mode puts at sea, from its true one.
fn Drawing.values_at_sea(self, shift: Int) -> Int {
  Area
    .where_true((y, x) => {
      @order.south <= y <= @order.north and @values.has(y, x) and not @land.has(y, x + shift)
    }).points
    .count(is_at_sea => is_at_sea)
}

// It has a few rows, which are mostly land, so that once it's turned it may be more like the sea.
fn any_belt() -> Drawing {
  (sea, farms) = (any_boxes(8, 12), any_boxes(8, 16))
  north = 90 - 10 * Sim.below(14)
  Drawing {
    land: Area.where_true((y, x) => not sea.has(y, x)),
    values: Area.where_true((y, x) => farms.has(y, x) and not sea.has(y, x)),
    order: Order { ..any_order(), north, south: north - 10 * (1 + Sim.below(4)) },
    gaps: :bitmap,
  }
}

// It stops short of a pole, and some have values offshore or aren't land products.
fn any_partial_crop() -> Drawing {
  crop = if Sim.below(4) == 0 { any_belt() } else { any_crop() }
  north = 90 - 10 * Sim.below(8)
  islands = any_boxes(sim.one_of([0, 0, 2]), 1)
  values = Area.where_true((y, x) => crop.values.has(y, x) or islands.has(y, x))
  order = Order { ..crop.order, north, south: north - 10 * (2 + Sim.below(9)) }
  gaps = Gaps.all[Sim.below(2 + Int(is_mostly_gaps(values, order)))]
  Drawing { ..crop, values, order, gaps, is_land_product: gaps is :filler or Sim.below(4) > 0 }
}

test "a true start with no value offshore stands, unless another has all on land" (_run: u16) {
  crop = if Sim.below(3) == 0 { any_belt() } else { any_crop() }
  outcome = crop.outcome(crop.order)
  expect outcome is not :refused

  // An exact match with the sea outranks this rule.
  if outcome is :held_back(report)
      and not report.contains("Its rows belong")
      and is_just_water(crop.tallies(crop.order), crop.order) {
    expect crop.tally(relabeled(crop.order, report)).wrong() == 36 * crop.order.header().rows
    return
  }

  // Nothing fits better than having every value on land, unless a repeated edge lets another scan
  // count more values.
  if crop.values_at_sea(0) == 0 and not crop.order.repeats_edge {
    expect outcome is not :held_back(_)
  }

  if outcome is :held_back(report) and report.contains("(scanning mode {crop.order.mode})") {
    expect crop.values_at_sea(0) > 0

    // Other rows may be named too, but only if they match exactly.
    if report.contains("Its rows belong")
        and crop.tally(relabeled(crop.order, report)).wrong() == 0 {
      return
    }

    expect List.filled_by(36, roll => crop.values_at_sea(10 * roll)).has(0)
  }
}

// A # is a value on land, a v is one at sea, and an l is bare land. Its first row is the order's.
fn from_map(map: [Text], order: Order) -> Drawing {
  sea = ".".repeat(36)
  marks = List.filled((90 - order.north) / 10, sea) + map + List.filled(19, sea)
  Drawing {
    land: Area.where_true((y, x) => marks[(90 - y) / 10][x / 10] is '#' | 'l'),
    values: Area.where_true((y, x) => marks[(90 - y) / 10][x / 10] is '#' | 'v'),
    order,
    gaps: :bitmap,
  }
}

// These bytes could as well be a mislabeled field at sea, so only the discipline can tell.
test "a land product that's more like the sea, when it's turned, is still judged on land" {
  map: List<Text> = [
    "vvvvvvvvvvvv#####v..vvv............v",
    "#################v..v#v............v",
    "#################v..v#v............v",
    "vv###v###########vv.v#v............v",
    ".v###v############vvv#v.............",
  ]

  // Its value at 50N 190E is offshore, unless the mask has land in the next row.
  straying = from_map(map, Order { start: 180, south: 50 })
  land = Area.where_true((y, x) => straying.land.has(y, x) or (y == 40 and x == 190))
  crop = Drawing { ..straying, land }
  expect crop.outcome(crop.order) == :confirmed

  for at_sea in [straying, Drawing { ..crop, is_land_product: false }] {
    expect at_sea.outcome(crop.order) is :held_back(report)
      and report.contains("starting at 90N 0E")
      and report.contains("from 141 to 29.")
  }
}

// The true order, or one that's a few columns out, or any other.
fn Drawing.any_description(self) -> Order {
  match Sim.below(4) {
    0 => Order { ..@order, start: (@order.start + 10 * (Sim.below(7) - 3)).floor_mod(360) }
    1 => Order { ..@order, start: 10 * Sim.below(36) }
    2 => Order { ..@order, mode: u8(16 * Sim.below(16)) }
    else => Order { ..@order, mode: u8(16 * Sim.below(16)), start: 10 * Sim.below(36) }
  }
}

// That, or the true order either way up, with its rows anywhere within the mask's.
fn Drawing.any_misplaced_description(self) -> Order {
  turned = sim.one_of([@order, @order.upside_down(), @any_description(), @any_description()])
  turned.with_north(sim.one_of(turned.norths()))
}

fn Order.upside_down(self) -> Order { Order { ..self, mode: @mode ^ 0x40 } }

fn Order.norths(self) -> List<Int> { List.filled_by(20 - @header().rows, top => 90 - 10 * top) }

fn Order.with_north(self, north: Int) -> Order {
  Order { ..self, north, south: north - @north + @south }
}

// Returns the description that a report asks for.
fn relabeled(described: Order, report: Str) -> Order {
  words = report.words().list()
  [_, _, _, _, _, latitude, longitude, ..] = words else panic("it names a start")
  mode_text = words[(words.find("mode") else panic("it names a mode")) + 1].trim_suffix(").")
  mode = u8(mode_text.to_int() else panic("that's a mode"))
  height = if (mode & 0x40) == 0 { 0 } else { described.north - described.south }
  Order { ..described.with_north(degrees(latitude) + height), mode, start: degrees(longitude) }
}

fn degrees(angle: Str) -> Int {
  size = angle[..angle.size - 1].to_int() else panic("that's an angle")
  if angle.ends_with("W") or angle.ends_with("S") { -size } else { size }
}

test "a field that's relabeled as its report says isn't held back again" (_run: u16) {
  crop = any_crop()
  described = crop.any_description()
  :held_back(report) = crop.outcome(described) else return
  expect crop.outcome(relabeled(described, report)) is not :held_back(_)
}

test "a misplaced field that's relabeled isn't held back again, whatever its gaps" (_run: u16) {
  drawing = if Sim.below(2) == 0 { any_partial_crop() } else { any_soil() }
  field = if Sim.below(2) == 0 {
    drawing.stored(drawing.order)
  } else {
    drawing.any_filled(drawing.any_outline())
  }

  described = drawing.any_misplaced_description()
  :held_back(report) = drawing.outcome_of(field, described) else return
  expect drawing.outcome_of(field, relabeled(described, report)) is not :held_back(_)
}

test "a field that fits equally well in several scans isn't held back once it's relabeled" {
  map: List<Text> = [
    "...........................lll......",
    "...........................lll......",
    "...........................lll......",
    "...........lll#v...........vvv......",
    "...........lll#v....................",
  ]

  crop = from_map(map, Order { mode: 0x60, start: 180, south: 50 })
  described = Order { ..crop.order, mode: 0xf0 }
  :held_back(report) = crop.outcome(described) else panic("it's mislabeled")
  expect crop.outcome(relabeled(described, report)) is not :held_back(_)
}

test "a value isn't taken for a filler because its edge column is repeated" {
  map: List<Text> = [
    "....................................",
    "....................................",
    "........l...........................",
    "l.......l...........................",
    "l.llll..l...........................",
    "..llll..l..............vvvvv........",
    "l.......l..............v###v........",
  ]

  crop = from_map(map, Order { mode: 0x20, start: 230, repeats_edge: true, north: 40, south: -20 })
  expect crop.outcome(Order { ..crop.order, start: 200 }) == :unconfirmed
}

test "a field that matches the land exactly is never written where it fits worse" (_run: u16) {
  drawn = any_crop()
  may_fill = is_enough_to_fill(drawn.land, Area.where_true((_, _) => true), drawn.order)
  soil = Drawing { ..drawn, values: drawn.land, gaps: Gaps.all[Sim.below(2 + Int(may_fill))] }
  described = soil.any_description()
  if soil.outcome(described) is :confirmed | :unconfirmed {
    expect described.sample((y, x) => u64(Int(soil.land.has(y, x)))).codes
      == soil.order.sample((y, x) => u64(Int(soil.land.has(y, x)))).codes
  }
}

// It has values on just the water, often in rows that are mostly land or among many islands.
fn any_waters() -> Drawing {
  drawn = if Sim.below(2) == 0 { any_belt() } else { any_crop() }
  has_islands = Sim.below(3) == 0
  land = Area.where_true((y, x) => drawn.land.has(y, x) or (has_islands and (y + x) % 30 == 0))
  values = Area.where_true((y, x) => not land.has(y, x))
  may_fill = is_enough_to_fill(values, Area.where_true((_, _) => true), drawn.order)
  Drawing { ..drawn, land, values, gaps: Gaps.all[Sim.below(2 + Int(may_fill))] }
}

test "a field on just the sea stands just where it matches, or where the land does" (_run: u16) {
  set_time_limit(120s)
  waters = any_waters()
  if waters.tally(waters.order).at_sea == 0 or waters.tally(waters.order).bare_land == 0 { return }
  described = waters.any_description()
  given = waters.tally(described)
  fits_land = best_on_land(waters.tallies(described)).wrong() == 0
  is_exact = given.wrong() == if fits_land { 0 } else { 36 * described.header().rows }
  match waters.outcome(described) {
    :held_back(report) => expect not is_exact and report.ends_with(" to 0.")
    :refused => expect is_exact and has_edge_conflict(waters.stored(waters.order).codes, described)
    :confirmed => expect is_exact
    :unconfirmed => panic("an exact match is a coastline")
  }
}

test "a correct crop that would be just the water once it's turned is judged at sea" {
  map: List<Text> = [
    "....lll####lllllllllllllllllllllllll",
    "llllllllllllllllllllllllllllllllllll",
  ]

  crop = from_map(map, Order { south: 80 })
  expect crop.outcome(crop.order) is :held_back(report) and report.ends_with("from 8 to 0.")
}

test "a number on just the land is the filler, before one that only keeps the rest near land" {
  map: List<Text> = [
    "llllllllllllvvvvllllllllllllllvvllll",
    "lllllllllllvvvvvvlllllllllllllvvllll",
    "llllllllllllvvvvvllllllllllllllvllll",
  ]

  // The other number is on all the water but for one point.
  waters = from_map(map, Order { south: 70 })
  field = waters.order.sample((y, x) => {
    if waters.land.has(y, x) { 999 } else { u64(Int(y == 90 and x == 120)) }
  })

  expect waters.outcome_of(Sample { ..field, discipline: 2 }, Order { ..waters.order, start: 180 })
      is :held_back(report)
    and report.ends_with(" to 0.")
}

// Whether it has gaps, and values at sea as it's described, and isn't just the water there.
fn Drawing.shows_misplacement(self, described: Order) -> Bool {
  given = @tally(described)
  points = 36 * described.header().rows
  0 < given.at_sea and given.at_sea + given.on_land < points and given.wrong() < points
}

test "a field on just the land whose rows are misplaced is told rows that match" (_run: u16) {
  drawn = any_crop()
  may_fill = is_enough_to_fill(drawn.land, Area.where_true((_, _) => true), drawn.order)
  soil = Drawing { ..drawn, values: drawn.land, gaps: Gaps.all[Sim.below(2 + Int(may_fill))] }
  described = soil.order.with_north(sim.one_of(soil.order.norths()))

  if not soil.shows_misplacement(described) { return }
  outcome = soil.outcome(described)
  expect outcome is :held_back(report) and soil.tally(relabeled(described, report)).wrong() == 0
}

test "a correct field with no value offshore is only moved to an exact match" (_run: u16) {
  drawn = if Sim.below(3) == 0 { any_belt() } else { any_crop() }
  crop = Drawing { ..drawn, is_land_product: drawn.gaps is :filler or Sim.below(4) > 0 }
  :held_back(report) = crop.outcome(crop.order) else return
  named = relabeled(crop.order, report)
  expect named.north == crop.order.north or crop.tally(named).wrong() == 0
  expect crop.outcome(named) is not :held_back(_)
}

test "a correct crop isn't moved from a scan that fits better, even once it's relabeled" {
  map: List<Text> = [
    "............lll......vvv............",
    "............lll......v#vvvvvv.......",
    "............lll.......lllllllll.....",
    ".....l......lll..........llll.......",
    ".....l..............................",
    ".....lll............................",
    ".....llll.............lllllllll.....",
  ]

  crop = from_map(map, Order { south: 70 })
  :held_back(report) = crop.outcome(crop.order) else panic("another scan fits better")
  named = relabeled(crop.order, report)
  expect named == Order { mode: 0xa0, start: -30, south: 70 } and crop.move_from(named) is not none
  expect crop.outcome(named) == :confirmed
}

test "a start that matches exactly is named before a move that doesn't" {
  map: List<Text> = [
    "....................................",
    "....................######..........",
    "......................#####.........",
    "..................llllll............",
    ".................ll...llllll........",
    "....l............ll...lllllll.......",
    "..........................lllllll...",
  ]

  crop = from_map(map, Order { south: 70 })
  described = Order { ..crop.order, start: 20 }
  expect crop.move_from(described) is not none
  expect crop.outcome(described) is :held_back(report)
    and relabeled(described, report) == crop.order
}

// The rest is a plain model of NOTES.md, which counts each point in each orientation.

data Tally { mode: u8, start: Int, on_land: Int, at_sea: Int, offshore: Int, bare_land: Int }

fn Tally.wrong(self) -> Int { @at_sea + @bare_land }

// Returns every orientation, in the order that settles ties. The described one is first.
fn Drawing.tallies(self, described: Order) -> List<Tally> {
  modes = List.filled_by(16, i => u8(16 * i))
  modes
    .sorted_by(mode => (mode ^ described.mode).count_ones())
    .flat_map(mode => @tallies_in(Order { ..described, mode }, 36))
}

fn Drawing.tally(self, described: Order) -> Tally { @tallies_in(described, 1)[0] }

// Returns so many starts in the described mode, going east from the described one.
fn Drawing.tallies_in(self, described: Order, starts: Int) -> List<Tally> {
  has_value = @order.sample((y, x) => u64(Int(@values.has(y, x)))).codes
  near_land = Area.where_true((y, x) => @land.is_near(y, x))
  order = Order { ..described, start: 0 }
  places = order.sample((y, x) => if x.abs() == 360 { none } else { label(y, x) }).codes
  List.filled_by(starts, roll => {
    start = (described.start + 10 * roll).floor_mod(360)
    var tally = Tally { mode: order.mode, start, on_land: 0, at_sea: 0, offshore: 0, bare_land: 0 }
    for i, place in places {
      at = Int(place else continue)
      moved = at / 36 * 36 + (at + start / 10) % 36
      if has_value[i] == 0 {
        tally.bare_land += Int(@land.points[moved])
      } else if @land.points[moved] {
        tally.on_land += 1
      } else {
        tally.at_sea += 1
        tally.offshore += Int(not near_land.points[moved])
      }
    }

    tally
  })
}

fn Tally.correlation(self, points: Int) -> F64 {
  (values, land) = (@on_land + @at_sea, @on_land + @bare_land)
  spread = values * (points - values) * land * (points - land)
  if spread == 0 { 0.0 } else { F64(@on_land * points - values * land) / F64(spread).sqrt() }
}

fn best_on_land(tallies: [Tally]) -> Tally {
  tallies.min_by(tally => tally.wrong()) else panic("there are some")
}

fn best_at_sea(tallies: [Tally]) -> Tally {
  tallies.min_by(tally => -tally.wrong()) else panic("there are some")
}

fn is_more_like_sea(tallies: [Tally], order: Order) -> Bool {
  points = 36 * order.header().rows
  -best_at_sea(tallies).correlation(points) > best_on_land(tallies).correlation(points)
}

// Whether it has values on just the water in some orientation, and on just the land in none.
fn is_just_water(tallies: [Tally], order: Order) -> Bool {
  best_at_sea(tallies).wrong() == 36 * order.header().rows and best_on_land(tallies).wrong() > 0
}

fn has_inshore_start(tallies: [Tally]) -> Bool { tallies.any(tally => tally.offshore == 0) }

fn keeps_to_land(tallies: [Tally]) -> Bool {
  best = best_on_land(tallies)
  7 * best.at_sea <= best.on_land or has_inshore_start(tallies)
}

// Returns none if it has no coastline.
fn Drawing.surface(self, tallies: [Tally], described: Order) -> Surface? {
  points = 36 * described.header().rows
  if is_more_like_sea(tallies, described) {
    if -best_at_sea(tallies).correlation(points) < 0.6 { return none }
    if is_just_water(tallies, described) { return :sea }
    if not (@is_land_product and keeps_to_land(tallies)) { return :sea }
  }

  needed = if @is_land_product { 0.25 } else { 0.6 }
  if best_on_land(tallies).correlation(points) >= needed { :land } else { none }
}

type Ruling = stands | no_coastline | turn(before: Int, to: Tally, after: Int)

fn Drawing.ruling(self, described: Order) -> Ruling {
  tallies = @tallies(described)
  points = 36 * described.header().rows
  is_at_sea = (@surface(tallies, described) else return :no_coastline) is :sea
  best = if is_at_sea { best_at_sea(tallies) } else { best_on_land(tallies) }

  (given, starts) = (tallies[0], tallies.filter(tally => tally.mode == best.mode))
  (before, fewest) = if is_at_sea {
    (points - given.wrong(), points - best.wrong())
  } else {
    (given.wrong(), best.wrong())
  }

  crossings = Area
    .where_true((y, x) => {
      described.south <= y <= described.north and @land.has(y, x) != @land.has(y, x + 10)
    }).points
    .count(is_crossing => is_crossing)
  is_next_column = given.mode == best.mode and (given.start - best.start).abs() is 10 | 350
  if before == fewest { return :stands }
  if is_next_column and fewest > 0 and 4 * (before - fewest) <= crossings { return :stands }
  if is_at_sea { return :turn(before, best, fewest) }

  if given.mode == best.mode and given.offshore == 0 and starts.all(start => start.at_sea > 0) {
    return :stands
  }

  inshore = starts.filter(start => start.wrong() < before and start.offshore == 0)
  named = inshore.min_by(start => start.wrong()) else best
  :turn(before, named, named.wrong())
}

// Returns the best move from an order, if it meets the three conditions.
fn Drawing.move_from(self, unmoved: Order) -> Order? {
  moves = unmoved.norths().map(north => (@tally(unmoved.with_north(north)), north))
  (best, north) = moves.min_by(((tally, at)) => (tally.offshore, tally.at_sea, tally.wrong(), -at))
    else panic("there are some")
  (given, moved) = (@tally(unmoved), unmoved.with_north(north))
  if best.at_sea >= given.at_sea { return none }
  if 8 * best.offshore >= given.offshore and best.wrong() > 0 { return none }
  if @ruling(moved) is :stands and @surface(@tallies(moved), moved) == :land { moved } else { none }
}

// Returns the northernmost rows where it has values on just the land, if that's a gain.
fn Drawing.exact_move(self, unmoved: Order, turned: Order) -> Order? {
  moves = turned.norths().map(north => turned.with_north(north))
  moved = try moves.first_where(order => @tally(order).wrong() == 0)
  if @tally(unmoved).at_sea > 0 and @tally(moved).on_land < 36 * moved.header().rows {
    moved
  } else {
    none
  }
}

// Whether it's the best of all, and would be named for a description with no value offshore.
fn is_named_for_inshore(tallies: [Tally]) -> Bool {
  (given, inshore) = (tallies[0], tallies.filter(tally => tally.offshore == 0))
  given.wrong() == best_on_land(tallies).wrong() and inshore.any(other => {
    other.mode != given.mode
      and other.wrong() > given.wrong()
      and not inshore.any(own => own.mode == given.mode and own.wrong() < other.wrong())
  })
}

fn Drawing.named_move(self, described: Order, ruling: Ruling) -> Order? {
  if described.norths().size == 1 { return none }
  surface = @surface(@tallies(described), described)
  if surface is not none and @fits_exactly(described) {
    return if ruling is :stands { none } else { @exact_move(described, described) }
  }

  var starts: List<Order> = [described]
  if ruling is :turn(_, to, _) {
    starts.push(Order { ..described, mode: to.mode, start: to.start })
  }

  for start in starts {
    if (@exact_move(start, start) else @exact_move(start, start.upside_down())) is some(moved) {
      return moved
    }
  }

  if surface == :sea {
    return if ruling is :stands { none } else { @move_from(described) }
  }

  for start in starts {
    moved = @move_from(start) else continue
    if not (surface == :land and is_named_for_inshore(@tallies(start))) { return moved }
  }

  none
}

// Whether the description gives two different values to one place.
fn has_edge_conflict(codes: [u64?], described: Order) -> Bool {
  var seen = Map<u64?, u64?>()
  for i, place in described.sample(label).codes {
    if seen.get_or_insert(place, codes[i]) != codes[i] { return true }
  }

  false
}

fn check_against_model(drawing: Drawing, described: Order) {
  (outcome, ruling) = (drawing.outcome(described), drawing.ruling(described))
  if drawing.named_move(described, ruling) is some(moved) {
    (before, after) = (drawing.tally(described), drawing.tally(moved))
    way = if moved.north > described.north { "north" } else { "south" }
    caveat = " The fit isn't exact, so that latitude may be a few rows out."
    ending = "). Its rows belong further {way}, where values at sea would fall from "
      + "{before.at_sea} to {after.at_sea}.{caveat.repeat(Int(after.wrong() > 0))}"
    expect outcome is :held_back(report)
      and report.ends_with(ending)
      and relabeled(described, report).sample(label).codes == moved.sample(label).codes
    return
  }

  is_refused = has_edge_conflict(drawing.stored(drawing.order).codes, described)
  match ruling {
    :stands => expect outcome == if is_refused { :refused } else { :confirmed }

    // The program next looks for a filler. If the gaps are in the majority, it finds just those.
    :no_coastline => if is_mostly_gaps(drawing.values, drawing.order) {
      expect outcome == if is_refused { :refused } else { :unconfirmed }
    }

    :turn(before, to, after) => {
      expect outcome is :held_back(_)
      :held_back(report) = outcome else return
      named = relabeled(described, report)
      expect (named.mode, named.start.floor_mod(360), named.north)
        == (to.mode, to.start, described.north)
      caveat = " The fit isn't exact, so that longitude may be a few columns out."
      expect report.ends_with("would fall from {before} to {after}.{caveat.repeat(Int(after > 0))}")
    }
  }
}

test "each verdict, and each start that's named, is the plain model's" (_run: u16) {
  set_time_limit(120s)
  crop = if Sim.below(4) == 0 { any_belt() } else { any_crop() }
  check_against_model(crop, crop.any_description())
}

test "each move of a field whose rows may be misplaced is the plain model's" (_run: u16) {
  set_time_limit(120s)
  crop = any_partial_crop()
  check_against_model(crop, crop.any_misplaced_description())
}

test "a field at sea gets no allowance, even among islands where nothing is offshore" (seed: u16) {
  set_time_limit(120s)
  var rng = random.new(seed)
  land = Area.where_true((y, x) => (y % 30 == 0 and x % 30 == 0) or rng.below(3) == 0)
  values = Area.where_true((y, x) => land.has(y, x) == (rng.below(20) == 0))

  // A land product is judged on land there, since its values keep to the land.
  is_land_product = Sim.below(2) == 0
  waters = Drawing { land, values, order: any_order(), gaps: :bitmap, is_land_product }
  check_against_model(waters, waters.any_description())
}

// The values, with a filler between them as far as an outline. Beyond that, some points are
// NaNs and the bitmap leaves out the rest.
fn Drawing.filled_within(self, outline: Area) -> Sample {
  fillers: List<u64> = sim.one_of([[9999], [0], [0, 0x8000_0000]])
  gaps: List<u64?> = sim.one_of([[none], [some(0x7fc0_0000)], [none, some(0xffc0_0001)]])
  sample = @order.sample((y, x) => {
    code = label(y, x)
    if @values.has(y, x) { return some(1 + code) }
    if outline.has(y, x) { fillers[Int(code) % fillers.size] } else { gaps[Int(code) % gaps.size] }
  })

  Sample { ..sample, width: 32, is_float: true, discipline: 2 }
}

// It has all of the values, and the rest of the world, some rows or some boxes.
fn Drawing.any_outline(self) -> Area {
  (north, south) = (10 * Sim.below(10), -10 * Sim.below(10))
  more = match Sim.below(3) {
    0 => Area.where_true((_, _) => true)
    1 => Area.where_true((y, _) => south <= y <= north)
    else => any_boxes(6, 16)
  }

  Area.where_true((y, x) => @values.has(y, x) or more.has(y, x))
}

// Whether its values keep to the land, or match the sea exactly.
fn Drawing.is_plainly_coastal(self, described: Order) -> Bool {
  tallies = @tallies(described)
  is_just_water(tallies, described)
    or (@surface(tallies, described) == :land and keeps_to_land(tallies))
}

// Whether an outline's own gaps are as good a sign of coasts as those of the crop inside it.
fn Drawing.could_be_coasts(self, described: Order, crop: Tally) -> Bool {
  (tallies, points) = (@tallies(described), 36 * described.header().rows)
  @is_plainly_coastal(described)
    or (@surface(tallies, described) == :land
      and best_on_land(tallies).correlation(points) >= max(0.6, crop.correlation(points)))
}

// It has values on just the land. On some masks, the sea is just the land half a turn round.
fn any_soil() -> Drawing {
  drawn = if Sim.below(2) == 0 { any_belt() } else { any_partial_crop() }
  has_twin = Sim.below(4) == 0
  land = Area.where_true((y, x) => {
    if has_twin and x >= 180 { not drawn.land.has(y, x - 180) } else { drawn.land.has(y, x) }
  })

  Drawing { ..drawn, land, values: land, gaps: :bitmap, is_land_product: true }
}

// As `filled_within`, but the values may all be one number too, above or below the filler.
fn Drawing.any_filled(self, outline: Area) -> Sample {
  if Sim.below(2) == 0 { return @filled_within(outline) }
  (value, filler) = sim.one_of([(u64(1), u64(0)), (u64(0), u64(255))])
  sample = @order.sample((y, x) => {
    if @values.has(y, x) { some(value) } else if outline.has(y, x) { some(filler) } else { none }
  })

  Sample { ..sample, discipline: 2 }
}

test "a field whose gaps and filler are just the sea stands, unless its bitmap decides" (
  _run: u16,
) {
  set_time_limit(120s)
  soil = any_soil()
  outline = soil.any_outline()
  if soil.values.size_in(soil.order) == 0
      or not is_enough_to_fill(soil.values, outline, soil.order) {
    return
  }

  outcome = soil.outcome_of(soil.any_filled(outline), soil.order)
  expect outcome == :confirmed or soil.with_values(outline).is_plainly_coastal(soil.order)
}

test "a field on land has the same outcome, whatever mixture marks its gaps" (_run: u16) {
  set_time_limit(120s)
  crop = Drawing { ..any_crop(), gaps: :bitmap }
  (outline, described) = (crop.any_outline(), crop.any_description())

  // The crop has to have coasts, and be on land.
  tallies = crop.tallies(described)
  if crop.surface(tallies, described) != :land { return }
  if not (has_inshore_start(tallies) and is_enough_to_fill(crop.values, outline, crop.order)) {
    return
  }

  region = crop.with_values(outline)
  if region.could_be_coasts(described, best_on_land(tallies)) { return }

  // A move has to be confirmed by the same gaps, so the filler has to be found at its rows too.
  (mixed, with_bitmap) = (crop.filled_within(outline), crop.outcome(described))
  if with_bitmap is :held_back(report) and report.contains("Its rows belong") {
    named = relabeled(described, report)
    moved = crop.tallies(named)
    if not keeps_to_land(moved) or region.could_be_coasts(named, best_on_land(moved)) { return }
  }

  // Under a wrong description, two kinds of gap may be taken for the copies of an edge.
  is_refused = with_bitmap is :confirmed and has_edge_conflict(mixed.codes, described)
  outcome = crop.outcome_of(mixed, described)
  expect outcome == if is_refused { :refused } else { with_bitmap }
}

test "a correct crop isn't moved to fit an outline that shows no coastline" (_run: u16) {
  crop = any_crop()
  outline = crop.any_outline()
  if crop.values.size_in(crop.order) == 0
      or not is_enough_to_fill(crop.values, outline, crop.order) {
    return
  }

  :held_back(report) = crop.outcome_of(crop.filled_within(outline), crop.order) else return
  expect not report.ends_with("a few rows out.")
    or crop.with_values(outline).ruling(crop.order) is not :no_coastline
}

test "a sparse crop isn't moved, though its outline would fit further south" {
  map: List<Text> = [
    "....................................",
    "....#...............llllllllllllllll",
    "....................................",
    "....................................",
    "....................................",
    "..lllllll...........................",
    "..lllllll...........................",
    "..lllllll...........................",
  ]

  crop = from_map(map, Order { south: 70 })
  outline = Area.where_true((y, x) => y >= 70 and 40 <= x <= 70)
  expect crop.with_values(outline).move_from(crop.order) is not none
  expect crop.outcome_of(crop.filled_within(outline), crop.order) == :unconfirmed
}

// Whether it has values on just the land, or just the water, in some orientation.
fn Drawing.fits_exactly(self, described: Order) -> Bool {
  tallies = @tallies(described)
  best_on_land(tallies).wrong() == 0 or is_just_water(tallies, described)
}

test "a field on just the land is sent to an exact match from any rows, either way up" (_run: u16) {
  set_time_limit(120s)
  soil = any_soil()
  turned = sim.one_of([soil.order, soil.order.upside_down()])
  described = turned.with_north(sim.one_of(turned.norths()))
  outline = if Sim.below(3) == 0 { soil.values } else { soil.any_outline() }
  if not soil.shows_misplacement(described) or soil.fits_exactly(described) { return }

  // The filler has to count in its own rows. Other gaps could match exactly in the described ones.
  region = soil.with_values(outline)
  filled = Area.where_true((y, x) => outline.has(y, x) and not soil.values.has(y, x))
  if outline != soil.values
      and (not is_enough_to_fill(soil.values, outline, soil.order)
        or region.is_plainly_coastal(soil.order)
        or region.fits_exactly(described)
        or soil.with_values(filled).fits_exactly(described)) {
    return
  }

  field = soil.any_filled(outline)
  :held_back(report) = soil.outcome_of(field, described) else panic("its rows are misplaced")
  expect report.contains("Its rows belong") and report.ends_with(" to 0.")
  expect soil.outcome_of(field, relabeled(described, report)) is not :held_back(_)
}

test "misplaced rows of land are found, whatever mixture marks their gaps" (_run: u16) {
  set_time_limit(120s)
  drawn = any_partial_crop()
  soil = Drawing { ..drawn, values: drawn.land, is_land_product: true }
  (outline, described) =
    (soil.any_outline(), soil.order.with_north(sim.one_of(soil.order.norths())))
  if not soil.shows_misplacement(described)
      or not is_enough_to_fill(soil.values, outline, soil.order) {
    return
  }

  // An outline that keeps to the land or fits the sea is judged as it is.
  region = soil.with_values(outline)
  for order in [described, soil.order] {
    tallies = region.tallies(order)
    if region.surface(tallies, order) is some(surface)
        and (surface is :sea or keeps_to_land(tallies)) {
      return
    }
  }

  expect soil.outcome_of(soil.filled_within(outline), described) is :held_back(report)
    and report.contains("Its rows belong")
    and report.ends_with(" to 0.")
}

test "misplaced rows of land are found by a bitmap whose values are mostly zeros" (_run: u16) {
  drawn = any_partial_crop()
  soil = Drawing { ..drawn, values: drawn.land, gaps: :bitmap, is_land_product: true }
  described = soil.order.with_north(sim.one_of(soil.order.norths()))
  if not soil.shows_misplacement(described) { return }

  // If its zeros leave just the land as it's described, it stands, as another test shows.
  farms = any_boxes(3, 9)
  grown = Area.where_true((y, x) => soil.land.has(y, x) and farms.has(y, x))
  if soil.with_values(grown).tally(described).wrong() == 0 { return }
  zeros = soil.order.sample((y, x) => {
    if not soil.land.has(y, x) { return none }
    if farms.has(y, x) { 1 + label(y, x) } else { 0 }
  })

  expect soil.outcome_of(Sample { ..zeros, discipline: 2 }, described) is :held_back(report)
    and soil.tally(relabeled(described, report)).wrong() == 0
}

test "a misplaced bitmap stands if its zeros leave just the land as it's described" {
  map: List<Text> = [
    ".....#.............######...........",
    ".....#..............................",
    ".....l..............................",
  ]

  soil = from_map(map, Order { north: 40, south: 30 })
  zeros = soil.order.sample((y, x) => {
    if soil.land.has(y, x) { u64(Int(y == 40 and x == 50)) } else { none }
  })

  described = soil.order.with_north(20)
  expect soil.outcome(described) is :held_back(_)
  expect soil.outcome_of(Sample { ..zeros, discipline: 2 }, described) == :confirmed
}

test "which gaps a field is judged by doesn't depend on its description" (_run: u16) {
  set_time_limit(120s)

  // Few values in few rows often fit equally well in several scans. There's no repeated edge, since
  // the scan would then decide which points count.
  (land, values) = (any_boxes(6, 5), any_boxes(1 + Sim.below(3), 5))
  order = Order { ..any_order(), south: sim.one_of([70, 50]), repeats_edge: false }
  footprint =
    any.flags_of(order.sample((y, x) => u64(Int(values.has(y, x)))).codes.map(code => code == 1))
  mask = memory.read_mask(Order {}.sample((y, x) => u64(Int(land.has(y, x)))).message())
  stored_as = Layout { rows: order.header().rows, columns: 36 }
  findings = all_scans.map(scan => {
    placement = Placement {
      top: 0,
      layout: Layout { ..stored_as, scan, first_column: Sim.below(36) },
    }

    coast.judge(footprint, placement, mask, true)
  })

  for found in findings {
    expect found.keeps_to == findings[0].keeps_to and found.correlation == findings[0].correlation
  }
}
