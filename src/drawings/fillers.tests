// Which gaps a field is judged by, when a number may fill its sea.
import sim
import ../any
import ../coast
import ../grid { Placement }
import ../layout { Layout, all_scans }
import ../memory
import ../samples { Order, Sample, any_order }
import ./drawing { Drawing, any_boxes, any_crop, any_soil, from_map, is_enough_to_fill }
import ./model { best_on_land, has_edge_conflict, has_inshore_start, keeps_to_land }
import ./program { relabeled }

test "a value isn't taken for a filler because its edge column is repeated" {
  map: List<Text> = [
    "....................................",
    "....................................",
    "........l...........................",
    "l.......l...........................",
    "l.llll..l...........................",
    "..llll..l..............vvvvv........",
    "l.......l..............v###v........",
  ]

  crop = from_map(map, Order { mode: 0x20, start: 230, repeats_edge: true, north: 40, south: -20 })
  expect program.outcome(crop, Order { ..crop.order, start: 200 }) == :unconfirmed
}

test "a number on just the land is the filler, before one that only keeps the rest near land" {
  map: List<Text> = [
    "llllllllllllvvvvllllllllllllllvvllll",
    "lllllllllllvvvvvvlllllllllllllvvllll",
    "llllllllllllvvvvvllllllllllllllvllll",
  ]

  // The other number is on all the water but for one point.
  waters = from_map(map, Order { south: 70 })
  field = waters.order.sample((y, x) => {
    if waters.land.has(y, x) { 999 } else { u64(Int(y == 90 and x == 120)) }
  })

  expect program.outcome_of(
    waters,
    Sample { ..field, discipline: 2 },
    Order { ..waters.order, start: 180 },
  ) is :held_back(report) and report.ends_with(" to 0.")
}

test "a field whose gaps and filler are just the sea stands, unless its bitmap decides" (
  _run: u16,
) {
  set_time_limit(120s)
  soil = any_soil()
  outline = soil.any_outline()
  if soil.values.size_in(soil.order) == 0
      or not is_enough_to_fill(soil.values, outline, soil.order) {
    return
  }

  outcome = program.outcome_of(soil, soil.any_filled(outline), soil.order)
  expect outcome == :confirmed or model.is_plainly_coastal(soil.with_values(outline), soil.order)
}

test "a field on land has the same outcome, whatever mixture marks its gaps" (_run: u16) {
  set_time_limit(120s)
  crop = Drawing { ..any_crop(), gaps: :bitmap }
  (outline, described) = (crop.any_outline(), crop.any_description())

  // The crop has to have coasts, and be on land.
  tallies = model.tallies(crop, described)
  if model.surface(crop, tallies, described) != :land { return }
  if not (has_inshore_start(tallies) and is_enough_to_fill(crop.values, outline, crop.order)) {
    return
  }

  region = crop.with_values(outline)
  if model.could_be_coasts(region, described, best_on_land(tallies)) { return }

  // A move has to be confirmed by the same gaps, so the filler has to be found at its rows too.
  (mixed, with_bitmap) = (crop.filled_within(outline), program.outcome(crop, described))
  if with_bitmap is :held_back(report) and report.contains("Its rows belong") {
    named = relabeled(described, report)
    moved = model.tallies(crop, named)
    if not keeps_to_land(moved) or model.could_be_coasts(region, named, best_on_land(moved)) {
      return
    }
  }

  // Under a wrong description, two kinds of gap may be taken for the copies of an edge.
  is_refused = with_bitmap is :confirmed and has_edge_conflict(mixed.codes, described)
  outcome = program.outcome_of(crop, mixed, described)
  expect outcome == if is_refused { :refused } else { with_bitmap }
}

test "which gaps a field is judged by doesn't depend on its description" (_run: u16) {
  set_time_limit(120s)

  // Few values in few rows often fit equally well in several scans. There's no repeated edge, since
  // the scan would then decide which points count.
  (land, values) = (any_boxes(6, 5), any_boxes(1 + Sim.below(3), 5))
  order = Order { ..any_order(), south: sim.one_of([70, 50]), repeats_edge: false }
  footprint =
    any.flags_of(order.sample((y, x) => u64(Int(values.has(y, x)))).codes.map(code => code == 1))
  mask = memory.read_mask(Order {}.sample((y, x) => u64(Int(land.has(y, x)))).message())
  stored_as = Layout { rows: order.header().rows, columns: 36 }
  findings = all_scans.map(scan => {
    placement = Placement {
      top: 0,
      layout: Layout { ..stored_as, scan, first_column: Sim.below(36) },
    }

    coast.judge(footprint, placement, mask, true)
  })

  for found in findings {
    expect found.keeps_to == findings[0].keeps_to and found.correlation == findings[0].correlation
  }
}
