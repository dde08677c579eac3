// Which orientations stand and which are named, for fields that are described in their own rows.
import sim
import ../samples { Order }
import ./drawing {
  Area, Drawing, Gaps, any_belt, any_crop, any_waters, from_map, is_enough_to_fill,
}
import ./model { best_on_land, has_edge_conflict, is_just_water }
import ./program { relabeled }

test "a true start with no value offshore stands, unless another has all on land" (_run: u16) {
  crop = if Sim.below(3) == 0 { any_belt() } else { any_crop() }
  outcome = program.outcome(crop, crop.order)
  expect outcome is not :refused

  // An exact match with the sea outranks this rule.
  if outcome is :held_back(report)
      and not report.contains("Its rows belong")
      and is_just_water(model.tallies(crop, crop.order), crop.order) {
    expect model.tally(crop, relabeled(crop.order, report)).wrong() == 36 * crop.order.header().rows
    return
  }

  // Nothing fits better than having every value on land, unless a repeated edge lets another scan
  // count more values.
  if model.values_at_sea(crop, 0) == 0 and not crop.order.repeats_edge {
    expect outcome is not :held_back(_)
  }

  if outcome is :held_back(report) and report.contains("(scanning mode {crop.order.mode})") {
    expect model.values_at_sea(crop, 0) > 0

    // Other rows may be named too, but only if they match exactly.
    if report.contains("Its rows belong")
        and model.tally(crop, relabeled(crop.order, report)).wrong() == 0 {
      return
    }

    expect List.filled_by(36, roll => model.values_at_sea(crop, 10 * roll)).has(0)
  }
}

// These bytes could as well be a mislabeled field at sea, so only the discipline can tell.
test "a land product that's more like the sea, when it's turned, is still judged on land" {
  map: List<Text> = [
    "vvvvvvvvvvvv#####v..vvv............v",
    "#################v..v#v............v",
    "#################v..v#v............v",
    "vv###v###########vv.v#v............v",
    ".v###v############vvv#v.............",
  ]

  // Its value at 50N 190E is offshore, unless the mask has land in the next row.
  straying = from_map(map, Order { start: 180, south: 50 })
  land = Area.where_true((y, x) => straying.land.has(y, x) or (y == 40 and x == 190))
  crop = Drawing { ..straying, land }
  expect program.outcome(crop, crop.order) == :confirmed

  for at_sea in [straying, Drawing { ..crop, is_land_product: false }] {
    expect program.outcome(at_sea, crop.order) is :held_back(report)
      and report.contains("starting at 90N 0E")
      and report.contains("from 141 to 29.")
  }
}

test "a field that's relabeled as its report says isn't held back again" (_run: u16) {
  crop = any_crop()
  described = crop.any_description()
  :held_back(report) = program.outcome(crop, described) else return
  expect program.outcome(crop, relabeled(described, report)) is not :held_back(_)
}

test "a field that fits equally well in several scans isn't held back once it's relabeled" {
  map: List<Text> = [
    "...........................lll......",
    "...........................lll......",
    "...........................lll......",
    "...........lll#v...........vvv......",
    "...........lll#v....................",
  ]

  crop = from_map(map, Order { mode: 0x60, start: 180, south: 50 })
  described = Order { ..crop.order, mode: 0xf0 }
  :held_back(report) = program.outcome(crop, described) else panic("it's mislabeled")
  expect program.outcome(crop, relabeled(described, report)) is not :held_back(_)
}

test "a field that matches the land exactly is never written where it fits worse" (_run: u16) {
  drawn = any_crop()
  may_fill = is_enough_to_fill(drawn.land, Area.where_true((_, _) => true), drawn.order)
  soil = Drawing { ..drawn, values: drawn.land, gaps: Gaps.all[Sim.below(2 + Int(may_fill))] }
  described = soil.any_description()
  if program.outcome(soil, described) is :confirmed | :unconfirmed {
    expect described.sample((y, x) => u64(Int(soil.land.has(y, x)))).codes
      == soil.order.sample((y, x) => u64(Int(soil.land.has(y, x)))).codes
  }
}

test "a field on just the sea stands just where it matches, or where the land does" (_run: u16) {
  set_time_limit(120s)
  waters = any_waters()
  if model.tally(waters, waters.order).at_sea == 0
      or model.tally(waters, waters.order).bare_land == 0 {
    return
  }

  described = waters.any_description()
  given = model.tally(waters, described)
  fits_land = best_on_land(model.tallies(waters, described)).wrong() == 0
  is_exact = given.wrong() == if fits_land { 0 } else { 36 * described.header().rows }
  match program.outcome(waters, described) {
    :held_back(report) => expect not is_exact and report.ends_with(" to 0.")
    :refused => expect is_exact and has_edge_conflict(waters.stored(waters.order).codes, described)
    :confirmed => expect is_exact
    :unconfirmed => panic("an exact match is a coastline")
  }
}

test "a correct crop that would be just the water once it's turned is judged at sea" {
  map: List<Text> = [
    "....lll####lllllllllllllllllllllllll",
    "llllllllllllllllllllllllllllllllllll",
  ]

  crop = from_map(map, Order { south: 80 })
  expect program.outcome(crop, crop.order) is :held_back(report)
    and report.ends_with("from 8 to 0.")
}
