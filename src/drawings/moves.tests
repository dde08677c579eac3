// Which fields are sent further north or south, and which mustn't be.
import sim
import ../samples { Order, Sample, label }
import ./drawing {
  Area, Drawing, Gaps, any_belt, any_boxes, any_crop, any_partial_crop, any_soil, from_map,
  is_enough_to_fill,
}
import ./model { keeps_to_land }
import ./program { relabeled }

test "a field on just the land whose rows are misplaced is told rows that match" (_run: u16) {
  drawn = any_crop()
  may_fill = is_enough_to_fill(drawn.land, Area.where_true((_, _) => true), drawn.order)
  soil = Drawing { ..drawn, values: drawn.land, gaps: Gaps.all[Sim.below(2 + Int(may_fill))] }
  described = soil.order.with_north(sim.one_of(soil.order.norths()))

  if not model.shows_misplacement(soil, described) { return }
  outcome = program.outcome(soil, described)
  expect outcome is :held_back(report)
    and model.tally(soil, relabeled(described, report)).wrong() == 0
}

test "a field on just the land is sent to an exact match from any rows, either way up" (_run: u16) {
  set_time_limit(120s)
  soil = any_soil()
  turned = sim.one_of([soil.order, soil.order.upside_down()])
  described = turned.with_north(sim.one_of(turned.norths()))
  outline = if Sim.below(3) == 0 { soil.values } else { soil.any_outline() }
  if not model.shows_misplacement(soil, described) or model.fits_exactly(soil, described) { return }

  // The filler has to count in its own rows. Other gaps could match exactly in the described ones.
  region = soil.with_values(outline)
  filled = Area.where_true((y, x) => outline.has(y, x) and not soil.values.has(y, x))
  if outline != soil.values
      and (not is_enough_to_fill(soil.values, outline, soil.order)
        or model.is_plainly_coastal(region, soil.order)
        or model.fits_exactly(region, described)
        or model.fits_exactly(soil.with_values(filled), described)) {
    return
  }

  field = soil.any_filled(outline)
  :held_back(report) =
    program.outcome_of(soil, field, described) else panic("its rows are misplaced")
  expect report.contains("Its rows belong") and report.ends_with(" to 0.")
  expect program.outcome_of(soil, field, relabeled(described, report)) is not :held_back(_)
}

test "misplaced rows of land are found, whatever mixture marks their gaps" (_run: u16) {
  set_time_limit(120s)
  drawn = any_partial_crop()
  soil = Drawing { ..drawn, values: drawn.land, is_land_product: true }
  (outline, described) =
    (soil.any_outline(), soil.order.with_north(sim.one_of(soil.order.norths())))
  if not model.shows_misplacement(soil, described)
      or not is_enough_to_fill(soil.values, outline, soil.order) {
    return
  }

  // An outline that keeps to the land or fits the sea is judged as it is.
  region = soil.with_values(outline)
  for order in [described, soil.order] {
    tallies = model.tallies(region, order)
    if model.surface(region, tallies, order) is some(surface)
        and (surface is :sea or keeps_to_land(tallies)) {
      return
    }
  }

  expect program.outcome_of(soil, soil.filled_within(outline), described) is :held_back(report)
    and report.contains("Its rows belong")
    and report.ends_with(" to 0.")
}

test "misplaced rows of land are found by a bitmap whose values are mostly zeros" (_run: u16) {
  drawn = any_partial_crop()
  soil = Drawing { ..drawn, values: drawn.land, gaps: :bitmap, is_land_product: true }
  described = soil.order.with_north(sim.one_of(soil.order.norths()))
  if not model.shows_misplacement(soil, described) { return }

  // If its zeros leave just the land as it's described, it stands, as another test shows.
  farms = any_boxes(3, 9)
  grown = Area.where_true((y, x) => soil.land.has(y, x) and farms.has(y, x))
  if model.tally(soil.with_values(grown), described).wrong() == 0 { return }
  zeros = soil.order.sample((y, x) => {
    if not soil.land.has(y, x) { return none }
    if farms.has(y, x) { 1 + label(y, x) } else { 0 }
  })

  expect program.outcome_of(soil, Sample { ..zeros, discipline: 2 }, described)
      is :held_back(report)
    and model.tally(soil, relabeled(described, report)).wrong() == 0
}

test "a misplaced bitmap stands if its zeros leave just the land as it's described" {
  map: List<Text> = [
    ".....#.............######...........",
    ".....#..............................",
    ".....l..............................",
  ]

  soil = from_map(map, Order { north: 40, south: 30 })
  zeros = soil.order.sample((y, x) => {
    if soil.land.has(y, x) { u64(Int(y == 40 and x == 50)) } else { none }
  })

  described = soil.order.with_north(20)
  expect program.outcome(soil, described) is :held_back(_)
  expect program.outcome_of(soil, Sample { ..zeros, discipline: 2 }, described) == :confirmed
}

test "a misplaced field that's relabeled isn't held back again, whatever its gaps" (_run: u16) {
  drawing = if Sim.below(2) == 0 { any_partial_crop() } else { any_soil() }
  field = if Sim.below(2) == 0 {
    drawing.stored(drawing.order)
  } else {
    drawing.any_filled(drawing.any_outline())
  }

  described = drawing.any_misplaced_description()
  :held_back(report) = program.outcome_of(drawing, field, described) else return
  expect program.outcome_of(drawing, field, relabeled(described, report)) is not :held_back(_)
}

test "a start that matches exactly is named before a move that doesn't" {
  map: List<Text> = [
    "....................................",
    "....................######..........",
    "......................#####.........",
    "..................llllll............",
    ".................ll...llllll........",
    "....l............ll...lllllll.......",
    "..........................lllllll...",
  ]

  crop = from_map(map, Order { south: 70 })
  described = Order { ..crop.order, start: 20 }
  expect model.move_from(crop, described) is not none
  expect program.outcome(crop, described) is :held_back(report)
    and relabeled(described, report) == crop.order
}

test "a correct field with no value offshore is only moved to an exact match" (_run: u16) {
  drawn = if Sim.below(3) == 0 { any_belt() } else { any_crop() }
  crop = Drawing { ..drawn, is_land_product: drawn.gaps is :filler or Sim.below(4) > 0 }
  :held_back(report) = program.outcome(crop, crop.order) else return
  named = relabeled(crop.order, report)
  expect named.north == crop.order.north or model.tally(crop, named).wrong() == 0
  expect program.outcome(crop, named) is not :held_back(_)
}

test "a correct crop isn't moved from a scan that fits better, even once it's relabeled" {
  map: List<Text> = [
    "............lll......vvv............",
    "............lll......v#vvvvvv.......",
    "............lll.......lllllllll.....",
    ".....l......lll..........llll.......",
    ".....l..............................",
    ".....lll............................",
    ".....llll.............lllllllll.....",
  ]

  crop = from_map(map, Order { south: 70 })
  :held_back(report) = program.outcome(crop, crop.order) else panic("another scan fits better")
  named = relabeled(crop.order, report)
  expect named == Order { mode: 0xa0, start: -30, south: 70 }
    and model.move_from(crop, named) is not none
  expect program.outcome(crop, named) == :confirmed
}

test "a correct crop isn't moved to fit an outline that shows no coastline" (_run: u16) {
  crop = any_crop()
  outline = crop.any_outline()
  if crop.values.size_in(crop.order) == 0
      or not is_enough_to_fill(crop.values, outline, crop.order) {
    return
  }

  :held_back(report) = program.outcome_of(crop, crop.filled_within(outline), crop.order) else return
  expect not report.ends_with("a few rows out.")
    or model.ruling(crop.with_values(outline), crop.order) is not :no_coastline
}

test "a sparse crop isn't moved, though its outline would fit further south" {
  map: List<Text> = [
    "....................................",
    "....#...............llllllllllllllll",
    "....................................",
    "....................................",
    "....................................",
    "..lllllll...........................",
    "..lllllll...........................",
    "..lllllll...........................",
  ]

  crop = from_map(map, Order { south: 70 })
  outline = Area.where_true((y, x) => y >= 70 and 40 <= x <= 70)
  expect model.move_from(crop.with_values(outline), crop.order) is not none
  expect program.outcome_of(crop, crop.filled_within(outline), crop.order) == :unconfirmed
}
