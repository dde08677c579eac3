// Compares what the program says of drawn fields with the plain model.
import random
import sim
import ../samples { Order, any_order, label }
import ./drawing { Area, Drawing, any_belt, any_crop, any_partial_crop, is_mostly_gaps }
import ./model { has_edge_conflict }
import ./program { relabeled }

fn check_against_model(drawing: Drawing, described: Order) {
  (outcome, ruling) = (program.outcome(drawing, described), model.ruling(drawing, described))
  if model.named_move(drawing, described, ruling) is some(moved) {
    (before, after) = (model.tally(drawing, described), model.tally(drawing, moved))
    way = if moved.north > described.north { "north" } else { "south" }
    caveat = " The fit isn't exact, so that latitude may be a few rows out."
    ending = "). Its rows belong further {way}, where values at sea would fall from "
      + "{before.at_sea} to {after.at_sea}.{caveat.repeat(Int(after.wrong() > 0))}"
    expect outcome is :held_back(report)
      and report.ends_with(ending)
      and relabeled(described, report).sample(label).codes == moved.sample(label).codes
    return
  }

  is_refused = has_edge_conflict(drawing.stored(drawing.order).codes, described)
  match ruling {
    :stands => expect outcome == if is_refused { :refused } else { :confirmed }

    // The program next looks for a filler. If the gaps are in the majority, it finds just those.
    :no_coastline => if is_mostly_gaps(drawing.values, drawing.order) {
      expect outcome == if is_refused { :refused } else { :unconfirmed }
    }

    :turn(before, to, after) => {
      expect outcome is :held_back(_)
      :held_back(report) = outcome else return
      named = relabeled(described, report)
      expect (named.mode, named.start.floor_mod(360), named.north)
        == (to.mode, to.start, described.north)
      caveat = " The fit isn't exact, so that longitude may be a few columns out."
      expect report.ends_with("would fall from {before} to {after}.{caveat.repeat(Int(after > 0))}")
    }
  }
}

test "each verdict, and each start that's named, is the plain model's" (_run: u16) {
  set_time_limit(120s)
  crop = if Sim.below(4) == 0 { any_belt() } else { any_crop() }
  check_against_model(crop, crop.any_description())
}

test "each move of a field whose rows may be misplaced is the plain model's" (_run: u16) {
  set_time_limit(120s)
  crop = any_partial_crop()
  check_against_model(crop, crop.any_misplaced_description())
}

test "a field at sea gets no allowance, even among islands where nothing is offshore" (seed: u16) {
  set_time_limit(120s)
  var rng = random.new(seed)
  land = Area.where_true((y, x) => (y % 30 == 0 and x % 30 == 0) or rng.below(3) == 0)
  values = Area.where_true((y, x) => land.has(y, x) == (rng.below(20) == 0))

  // A land product is judged on land there, since its values keep to the land.
  is_land_product = Sim.below(2) == 0
  waters = Drawing { land, values, order: any_order(), gaps: :bitmap, is_land_product }
  check_against_model(waters, waters.any_description())
}
