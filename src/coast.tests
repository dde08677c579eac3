import random
import ./any
import ./layout { Scan }
import ./memory
import ./samples { Order, any_order, is_land }

fn layout_of(order: Order) -> Layout {
  Layout {
    rows: 19,
    columns: 36,
    first_column: order.start.floor_mod(360) / 10,
    repeats_edge: order.repeats_edge,
    scan: Scan.from_mode(order.mode),
  }
}

fn judged(
  actual: Order,
  described: Order,
  is_land_product: Bool,
  has_value: fn(Int, Int) -> Bool,
) -> Verdict {
  sample = actual.sample((y, x) => if has_value(y, x.floor_mod(360)) { 1 } else { none })
  judge(
    any.flags_of(sample.codes.map(code => code is not none)),
    Placement { top: 0, layout: layout_of(described) },
    memory.read_mask(Order {}.mask()),
    is_land_product,
  ).verdict
}

type Cover = all_land | all_sea | no_antarctica | land_and_sea_ice | crops

fn Cover.has_value(self, latitude: Int, longitude: Int) -> Bool {
  on_land = is_land(latitude, longitude)
  match self {
    :all_land => on_land
    :all_sea => not on_land
    :no_antarctica => on_land and latitude > -60
    :land_and_sea_ice => on_land or latitude.abs() >= 80
    :crops => on_land and -40 <= latitude <= 50 and (latitude + longitude) % 30 != 0
  }
}

test "a true description is accepted, and a false one is corrected" (cover: Cover) {
  actual = any_order()
  expect judged(actual, actual, cover is :crops, (y, x) => cover.has_value(y, x)) == :agrees

  described = Order { ..any_order(), repeats_edge: actual.repeats_edge }
  if layout_of(described) == layout_of(actual) { return }
  verdict = judged(actual, described, cover is :crops, (y, x) => cover.has_value(y, x))
  expect verdict is :contradicts(found) and found.better.layout == layout_of(actual)
}

test "a description that's just one column out is caught" {
  cover = each(Cover.all)
  actual = Order { start: each(-10, 10) }
  verdict = judged(actual, Order {}, cover is :crops, (y, x) => cover.has_value(y, x))
  expect verdict is :contradicts(found) and found.better.layout == layout_of(actual)
}

test "coasts that are drawn about half a column away are accepted" {
  shifted_rows = each(0, 10)
  verdict = judged(
    Order {},
    Order {},
    false,
    (y, x) => is_land(y, if y.abs() % 20 == shifted_rows { x + 10 } else { x }),
  )
  expect verdict == :agrees
}

test "gaps that aren't coasts say nothing" (seed: u16, is_land_product: Bool) {
  var rng = random.new(seed)
  expect judged(Order {}, Order {}, is_land_product, (_, _) => rng.below(3) == 0) == :no_coastline
  expect judged(Order {}, Order {}, is_land_product, (_, _) => seed % 2 == 0) == :no_coastline
}

test "neither Arctic ice nor one island is moved onto a continent" {
  expect judged(Order {}, Order {}, false, (y, x) => y >= 60 and not is_land(y, x)) == :no_coastline
  expect judged(Order {}, Order {}, true, (y, x) => y == 20 and x == 200) == :no_coastline
}

test "a land product that's given only over water isn't moved onto the land" {
  expect judged(Order {}, Order {}, true, (y, x) => not is_land(y, x)) == :agrees
}

test surface_of {
  0.6, 0.0, false   => :land
  0.599, 0.0, false => none
  0.25, 0.0, true   => :land
  0.249, 0.0, true  => none
  0.3, 0.6, true    => :sea
  0.3, 0.599, true  => none
  0.7, 0.7, false   => :land
  0.7, 0.701, true  => :sea
}

test "a roll of one column is noise if it mends up to a quarter of the crossings" {
  (from, to, is_next) =
    each((0, 1, true), (1, 0, true), (0, 35, true), (35, 0, true), (0, 2, false))
  best = Fit { layout: layout_of(Order { start: 10 * to }), mismatches: 5 }
  described = layout_of(Order { start: 10 * from })
  expect (decide(Fit { layout: described, mismatches: 15 }, best, 40, Shore {}) is :agrees)
    == is_next
  expect decide(Fit { layout: described, mismatches: 16 }, best, 43, Shore {}) is :contradicts(_)
}
