// Draws masks on the ten-degree grid, and fields whose coasts may differ from theirs.
import sim
import ../samples { Order, Sample, any_order, is_land, label }

// Some of the points of the ten-degree grid, by their labels.
pub data Area { points: List<Bool> }

pub fn Area.where_true(holds: fn(Int, Int) -> Bool) -> Area {
  Area { points: List.filled_by(19 * 36, i => holds(90 - i / 36 * 10, i % 36 * 10)) }
}

pub fn Area.has(self, y: Int, x: Int) -> Bool { -90 <= y <= 90 and @points[Int(label(y, x))] }

pub fn Area.is_near(self, y: Int, x: Int) -> Bool {
  [-10, 0, 10].any(north => [-10, 0, 10].any(east => @has(y + north, x + east)))
}

pub fn Area.size_in(self, order: Order) -> Int {
  order.sample((y, x) => u64(Int(@has(y, x)))).codes.count(flag => flag == 1)
}

// They may overlap, lie across Greenwich or reach a pole.
pub fn any_boxes(count: Int, max_side: Int) -> Area {
  boxes = List.filled_by(count, _ => {
    (Sim.below(19) * 10 - 90, Sim.below(36) * 10, Sim.below(max_side), Sim.below(max_side))
  })

  Area.where_true((y, x) => boxes.any(((north, west, height, width)) => {
    0 <= north - y <= height * 10 and (x - west).floor_mod(360) <= width * 10
  }))
}

pub type Gaps = bitmap | nans | filler

// A mask, and a field on it, whose values may be a crop's, the sea's or any others.
pub data Drawing {
  land: Area,
  values: Area,
  order: Order,  // How the field is really stored, whatever a test describes it as.
  gaps: Gaps,
  is_land_product: Bool = true,
}

pub fn Drawing.with_values(self, values: Area) -> Drawing { Drawing { ..self, values } }

pub fn is_mostly_gaps(values: Area, order: Order) -> Bool {
  2 * values.size_in(order) < order.header().rows * order.header().columns
}

// A number is only taken for a filler if it can't be a lone value, and over an eighth have it.
pub fn is_enough_to_fill(values: Area, outline: Area, order: Order) -> Bool {
  filled = outline.size_in(order) - values.size_in(order)
  filled > 1 + Int(order.repeats_edge) and 8 * filled > outline.size_in(order)
}

// Its values are on some or all of the land, and on none, some or all of the points next to that.
pub fn any_crop() -> Drawing {
  land = if Sim.below(3) == 0 { Area.where_true(is_land) } else { any_boxes(12, 7) }
  farms = if Sim.below(3) == 0 { Area.where_true((_, _) => true) } else { any_boxes(8, 16) }
  fringe = sim.one_of([0, 1, 3, 4, 4])
  values = Area.where_true((y, x) => {
    farms.has(y, x) and (land.has(y, x) or (land.is_near(y, x) and Sim.below(4) < fringe))
  })

  (north, south) = sim.one_of([(90, -90), (70, -60), (40, -20), (90, 50)])
  order = Order { ..any_order(), north, south }

  // A filler that most points have is recognized wherever the values are.
  Drawing { land, values, order, gaps: Gaps.all[Sim.below(2 + Int(is_mostly_gaps(values, order)))] }
}

// It has a few rows, which are mostly land, so that once it's turned it may be more like the sea.
pub fn any_belt() -> Drawing {
  (sea, farms) = (any_boxes(8, 12), any_boxes(8, 16))
  north = 90 - 10 * Sim.below(14)
  Drawing {
    land: Area.where_true((y, x) => not sea.has(y, x)),
    values: Area.where_true((y, x) => farms.has(y, x) and not sea.has(y, x)),
    order: Order { ..any_order(), north, south: north - 10 * (1 + Sim.below(4)) },
    gaps: :bitmap,
  }
}

// It stops short of a pole, and some have values offshore or aren't land products.
pub fn any_partial_crop() -> Drawing {
  crop = if Sim.below(4) == 0 { any_belt() } else { any_crop() }
  north = 90 - 10 * Sim.below(8)
  islands = any_boxes(sim.one_of([0, 0, 2]), 1)
  values = Area.where_true((y, x) => crop.values.has(y, x) or islands.has(y, x))
  order = Order { ..crop.order, north, south: north - 10 * (2 + Sim.below(9)) }
  gaps = Gaps.all[Sim.below(2 + Int(is_mostly_gaps(values, order)))]
  Drawing { ..crop, values, order, gaps, is_land_product: gaps is :filler or Sim.below(4) > 0 }
}

// It has values on just the land. On some masks, the sea is just the land half a turn round.
pub fn any_soil() -> Drawing {
  drawn = if Sim.below(2) == 0 { any_belt() } else { any_partial_crop() }
  has_twin = Sim.below(4) == 0
  land = Area.where_true((y, x) => {
    if has_twin and x >= 180 { not drawn.land.has(y, x - 180) } else { drawn.land.has(y, x) }
  })

  Drawing { ..drawn, land, values: land, gaps: :bitmap, is_land_product: true }
}

// It has values on just the water, often in rows that are mostly land or among many islands.
pub fn any_waters() -> Drawing {
  drawn = if Sim.below(2) == 0 { any_belt() } else { any_crop() }
  has_islands = Sim.below(3) == 0
  land = Area.where_true((y, x) => drawn.land.has(y, x) or (has_islands and (y + x) % 30 == 0))
  values = Area.where_true((y, x) => not land.has(y, x))
  may_fill = is_enough_to_fill(values, Area.where_true((_, _) => true), drawn.order)
  Drawing { ..drawn, land, values, gaps: Gaps.all[Sim.below(2 + Int(may_fill))] }
}

// A # is a value on land, a v is one at sea, and an l is bare land. Its first row is the order's.
pub fn from_map(map: [Text], order: Order) -> Drawing {
  sea = ".".repeat(36)
  marks = List.filled((90 - order.north) / 10, sea) + map + List.filled(19, sea)
  Drawing {
    land: Area.where_true((y, x) => marks[(90 - y) / 10][x / 10] is '#' | 'l'),
    values: Area.where_true((y, x) => marks[(90 - y) / 10][x / 10] is '#' | 'v'),
    order,
    gaps: :bitmap,
  }
}

pub fn Drawing.stored(self, order: Order) -> Sample {
  gap: u64? = match @gaps {
    :bitmap => none
    :nans => 0x7fc0_0000
    :filler => 9999
  }

  sample = order.sample((y, x) => if @values.has(y, x) { 1 + label(y, x) } else { gap })
  Sample {
    ..sample,
    width: 32,
    is_float: @gaps is :nans,
    discipline: 2 * u8(Int(@is_land_product)),
  }
}

// It has all of the values, and the rest of the world, some rows or some boxes.
pub fn Drawing.any_outline(self) -> Area {
  (north, south) = (10 * Sim.below(10), -10 * Sim.below(10))
  more = match Sim.below(3) {
    0 => Area.where_true((_, _) => true)
    1 => Area.where_true((y, _) => south <= y <= north)
    else => any_boxes(6, 16)
  }

  Area.where_true((y, x) => @values.has(y, x) or more.has(y, x))
}

// The values, with a filler between them as far as an outline. Beyond that, some points are
// NaNs and the bitmap leaves out the rest.
pub fn Drawing.filled_within(self, outline: Area) -> Sample {
  fillers: List<u64> = sim.one_of([[9999], [0], [0, 0x8000_0000]])
  gaps: List<u64?> = sim.one_of([[none], [some(0x7fc0_0000)], [none, some(0xffc0_0001)]])
  sample = @order.sample((y, x) => {
    code = label(y, x)
    if @values.has(y, x) { return some(1 + code) }
    if outline.has(y, x) { fillers[Int(code) % fillers.size] } else { gaps[Int(code) % gaps.size] }
  })

  Sample { ..sample, width: 32, is_float: true, discipline: 2 }
}

// As `filled_within`, but the values may all be one number too, above or below the filler.
pub fn Drawing.any_filled(self, outline: Area) -> Sample {
  if Sim.below(2) == 0 { return @filled_within(outline) }
  (value, filler) = sim.one_of([(u64(1), u64(0)), (u64(0), u64(255))])
  sample = @order.sample((y, x) => {
    if @values.has(y, x) { some(value) } else if outline.has(y, x) { some(filler) } else { none }
  })

  Sample { ..sample, discipline: 2 }
}

// The true order, or one that's a few columns out, or any other.
pub fn Drawing.any_description(self) -> Order {
  match Sim.below(4) {
    0 => Order { ..@order, start: (@order.start + 10 * (Sim.below(7) - 3)).floor_mod(360) }
    1 => Order { ..@order, start: 10 * Sim.below(36) }
    2 => Order { ..@order, mode: u8(16 * Sim.below(16)) }
    else => Order { ..@order, mode: u8(16 * Sim.below(16)), start: 10 * Sim.below(36) }
  }
}

// That, or the true order either way up, with its rows anywhere within the mask's.
pub fn Drawing.any_misplaced_description(self) -> Order {
  turned = sim.one_of([@order, @order.upside_down(), @any_description(), @any_description()])
  turned.with_north(sim.one_of(turned.norths()))
}
