// Draws masks, and land fields whose coasts differ from theirs, and checks what's said of each.
import sim
import ./align { align }
import ./grib
import ./mask { Mask }
import ./refusal { Refusal }
import ./region
import ./samples { Order, Sample, any_order, is_land, label }

// Some of the points of the ten-degree grid, by their labels.
data Area { points: List<Bool> }

fn Area.where_true(holds: fn(Int, Int) -> Bool) -> Area {
  Area { points: List.filled_by(19 * 36, i => holds(90 - i / 36 * 10, i % 36 * 10)) }
}

fn Area.has(self, y: Int, x: Int) -> Bool { -90 <= y <= 90 and @points[Int(label(y, x))] }

fn Area.is_near(self, y: Int, x: Int) -> Bool {
  [-10, 0, 10].any(north => [-10, 0, 10].any(east => @has(y + north, x + east)))
}

// They may overlap, lie across Greenwich or reach a pole.
fn any_boxes(count: Int, max_side: Int) -> Area {
  boxes = List.filled_by(count, _ => {
    (Sim.below(19) * 10 - 90, Sim.below(36) * 10, Sim.below(max_side), Sim.below(max_side))
  })

  Area.where_true((y, x) => boxes.any(((north, west, height, width)) => {
    0 <= north - y <= height * 10 and (x - west).floor_mod(360) <= width * 10
  }))
}

type Gaps = bitmap | nans | filler

data Crop { land: Area, values: Area, order: Order, gaps: Gaps }

// Its values are on some or all of the land, and on none, some or all of the points next to that.
fn any_crop() -> Crop {
  land = if Sim.below(3) == 0 { Area.where_true(is_land) } else { any_boxes(12, 7) }
  farms = if Sim.below(3) == 0 { Area.where_true((_, _) => true) } else { any_boxes(8, 16) }
  fringe = sim.one_of([0, 1, 3, 4, 4])
  values = Area.where_true((y, x) => {
    farms.has(y, x) and (land.has(y, x) or (land.is_near(y, x) and Sim.below(4) < fringe))
  })

  (north, south) = sim.one_of([(90, -90), (70, -60), (40, -20), (90, 50)])
  order = Order { ..any_order(), north, south }

  // A filler is only recognized if most points have it.
  inside = order.sample((y, x) => u64(Int(values.has(y, x)))).codes
  can_fill = 2 * inside.count(code => code == 0) > inside.size
  Crop { land, values, order, gaps: Gaps.all[Sim.below(2 + Int(can_fill))] }
}

fn Crop.stored(self, order: Order) -> Sample {
  gap: u64? = match @gaps {
    :bitmap => none
    :nans => 0x7fc0_0000
    :filler => 9999
  }

  sample = order.sample((y, x) => if @values.has(y, x) { label(y, x) } else { gap })
  Sample { ..sample, width: 32, is_float: @gaps is :nans, discipline: 2 }
}

type Outcome = confirmed | unconfirmed | held_back(Text) | refused

fn Crop.outcome(self, described: Order) -> Outcome {
  mask = Mask.read(Order {}.sample((y, x) => u64(Int(@land.has(y, x)))).message())
  message = Sample { ..@stored(@order), header: described.header() }.message()
  aligned = align(grib.fields(message)[0], mask, region.world) catch Refusal(refusal) {
    return if refusal is :wrong_orientation(report) { :held_back(report) } else { :refused }
  }

  if aligned.is_confirmed { :confirmed } else { :unconfirmed }
}

// How many values each start in the crop's own scanning mode puts at sea, from its true one.
fn Crop.values_at_sea(self, shift: Int) -> Int {
  Area
    .where_true((y, x) => {
      @order.south <= y <= @order.north and @values.has(y, x) and not @land.has(y, x + shift)
    }).points
    .count(is_at_sea => is_at_sea)
}

test "a true start with no value offshore stands, unless another has all on land" (_run: u16) {
  crop = any_crop()
  outcome = crop.outcome(crop.order)
  expect outcome is not :refused
  if outcome is :held_back(report) and report.contains("(scanning mode {crop.order.mode})") {
    expect crop.values_at_sea(0) > 0
    expect List.filled_by(36, roll => crop.values_at_sea(10 * roll)).has(0)
  }
}
