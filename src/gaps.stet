// Works out which of a field's points are gaps, and has its description judged by them, first in
// its own rows and then in others.
//
// A bitmap and NaNs say so themselves. A land-surface product may also have a filler, such as 0 or
// 9999, which can only be told from its other numbers by where it is.
import io
import ./coast { Finding, Move, Verdict }
import ./fits
import ./flags { Flags }
import ./footprint
import ./grid { Placement }
import ./layout { Layout }
import ./mask { Mask }
import ./moves { Score }
import ./output { BlockSize }
import ./stored { Stored }

pub fn judge(
  stored: Stored,
  is_land_product: Bool,
  placement: Placement,
  mask: Mask,
  block_size: BlockSize,
) -> Verdict {
  // A bitmap is always checked, unless the values are floats, whose NaNs are gaps too. Its verdict
  // is the field's, unless the bitmap shows its rows to be misplaced, or it's a land product whose
  // bitmap doesn't match exactly. If that keeps to the land, a filler can only give an exact move.
  claim if succeeds and not stored.packing.is_float() and stored.present is some(present) {
    any coast.judge(gaps, placed, _, _) returned found {
      identical(gaps, present)
        and placed == placement
        and (result == found.verdict
          or (result is :misplaced(move) and is_fair(move, present, placement, mask, found.verdict))
          or (is_land_product
            and not found.is_exact
            and (found.keeps_to != :land
              or (result is :misplaced(by_filler) and by_filler.is_exact))))
    }
  }

  if stored.packing.numbers() is some(range) {
    numbers = footprint.where_in(stored, range, block_size)
    Subject { stored, numbers, is_land_product, mask, block_size }.judge(placement)
  } else if stored.present is some(present) {
    Subject { stored, numbers: present, is_land_product, mask, block_size }.judge(placement)
  } else if is_land_product {
    numbers = Flags.all_set(stored.points)
    Subject { stored, numbers, is_land_product, mask, block_size }.judge(placement)
  } else {
    :no_coastline
  }
}

// What holds of a move that's named in place of a verdict, by the same gaps.
spec fn is_fair(
  move: Move,
  gaps: Flags,
  described: Placement,
  mask: Mask,
  verdict: Verdict,
) -> Bool {
  (to, land) = (move.to, mask.land)
  is_true = move.before == fits.at_sea(gaps, described.layout, land, described.top)
    and move.after == fits.at_sea(gaps, to.layout, land, to.top)
    and move.is_exact == (fits.wrong_points(gaps, to.layout, land, to.top, :land) == 0)

  // An exact match only gives way to another. A description that stood only gives way to fewer
  // values at sea, and to an exact match if it had none offshore.
  is_true
    and if verdict is :contradicts(found) {
      move.is_exact or found.better.mismatches > 0
    } else {
      move.after < move.before
        and (move.is_exact or not fits.is_inshore(gaps, described.layout, land, described.top))
    }
}

// A field that's being judged.
type Subject {
  stored: read Stored,
  numbers: read Flags,  // The points that have a number, and not a gap in the bitmap or a NaN.
  is_land_product: Bool,
  mask: read Mask,
  block_size: BlockSize,
}

// What the check of orientations finds at some rows, and the filler that it takes, if any.
data Check { placement: Placement, filler: u64? = none, finding: Finding }

inline fn Subject.judge(self, described: Placement) -> Verdict {
  check = @check(described)
  if @find_move(check) is some(move) { :misplaced(move) } else { check.finding.verdict }
}

inline fn Subject.check(self, placement: Placement) -> Check {
  plain = Check { placement, finding: coast.judge(@numbers, placement, @mask, @is_land_product) }

  // In other fields, such as rain, a common value says nothing about the sea.
  if not @is_land_product or plain.finding.keeps_to == :land or plain.finding.is_exact {
    return plain
  }

  // These gaps may only be the outline of a region, which can resemble the land or the sea too.
  filled = @check_fillers(placement) else return plain
  needed = max(coast.min_correlation, filled.finding.correlation)
  if plain.finding.keeps_to != :sea and plain.finding.correlation >= needed {
    plain
  } else {
    filled
  }
}

// Tries each common number as the filler, and returns the likeliest that leaves some values.
fn Subject.check_fillers(self, placement: Placement) -> Check? {
  total = @numbers.total()
  var taken = List<Check>()
  for (code, others) in @fillers(placement.layout) {
    // A number that most values don't have is only a filler if the others are on land, or match the
    // sea exactly.
    values = others.total()
    is_majority = 2 * values < total
    may_be_filler = is_majority
      or coast.may_match_sea(values, placement, @mask)
      or coast.may_keep_to_land(values, placement, @mask)
    if values == 0 or not may_be_filler { continue }
    found = coast.judge(others, placement, @mask, true)
    if is_majority or found.is_exact or found.keeps_to == :land {
      taken.push(Check { placement, filler: code, finding: found })
    }
  }

  taken.max_by(check => likelihood(check.finding))
}

// Goes through the numbers that could be the filler, each with the points that have any other.
// Those take a bit for every point, so they're found one at a time.
type Fillers { subject: read Subject, repeats_edge: Bool, codes: List<u64>, tried: Size = 0 }

fn Subject.fillers(self, layout: Layout) -> Fillers {
  codes = footprint.common_codes(@stored, @numbers)
  Fillers { subject: self, repeats_edge: layout.repeats_edge, codes }
}

Fillers is Iterator {
  fn next(edit self) -> (u64, Flags)? fails io.Error {
    Subject { stored, numbers, block_size, .. } = @subject
    while @codes.get(@tried) is some(code) {
      @tried += 1
      (others, total) = (footprint.without(code, stored, numbers, block_size), numbers.total())
      filled = total - others.total()
      may_be_lone = filled <= 1 + Int(@repeats_edge)
      if not may_be_lone and 8 * filled > total { return (code, others) }
    }

    none
  }
}

// An exact match comes first. Then a number that fills the sea comes before one that covers much of
// the land. Of exact matches that tie, the description's wins.
fn likelihood(found: Finding) -> (Bool, Bool, Bool, F64) {
  (found.is_exact, found.keeps_to == :land, is_exact_as_described(found), found.correlation)
}

fn is_exact_as_described(found: Finding) -> Bool { found.is_exact and found.verdict is :agrees }

// A move that meets its conditions, with the check at its rows.
data Proposal { move: Move, check: Check }

// Returns the move that a report should name, if there is one.
fn Subject.find_move(self, check: Check) -> Move? {
  claim if succeeds and result is some(move) { @may_name(move, check) }

  described = check.placement
  if described.layout.rows == @mask.lattice.rows { return none }
  own = @move_from(check, described)
  :contradicts(found) = check.finding.verdict else return own
  if check.finding.is_exact or own?.is_exact == true { return own }

  // Otherwise it would be held back a second time, once it's relabeled.
  turned = @move_from(check, Placement { ..described, layout: found.better.layout })
  if turned?.is_exact == true { turned } else { own else turned }
}

// If several kinds of gaps propose a move, the likeliest at their new rows is taken, and then one
// that keeps the rows' direction.
inline fn Subject.move_from(self, check: Check, start: Placement) -> Move? {
  var found = @proposals(check, start)

  // Once it's relabeled, other gaps mustn't move it on.
  found.retain(proposal => @proposals(proposal.check, proposal.move.to).is_empty())
  found.max_by(each => (likelihood(each.check.finding), each.move.to.layout == start.layout))?.move
}

// Whether moves may be tried from here. Only a description that's contradicted has a second start.
spec fn is_start(check: Check, start: Placement) -> Bool {
  start == check.placement or check.finding.verdict is :contradicts(_)
}

// A move is fair by the bitmap and NaNs, unless it's a filler's. Against gaps that keep to one
// surface, that has to be exact.
spec fn Subject.may_name(self, move: Move, check: Check) -> Bool {
  check.filler is not none
    or is_fair(move, @numbers, check.placement, @mask, check.finding.verdict)
    or (@is_land_product
      and not check.finding.is_exact
      and (move.is_exact or check.finding.keeps_to is none))
}

// In the wrong rows a filler can be missed or mistaken, so this tries every one, unless the bitmap
// and NaNs match exactly.
fn Subject.proposals(self, check: Check, start: Placement) -> List<Proposal> {
  claim if succeeds and is_start(check, start) {
    every found in result { @may_name(found.move, check) }
  }

  var found = List<Proposal>()
  if is_exact_as_described(check.finding) { return found }
  if @propose(check, start, none, @numbers) is some(proposal) { found.push(proposal) }
  if not @is_land_product or (check.filler is none and check.finding.is_exact) { return found }

  for (code, others) in @fillers(start.layout) {
    if @propose(check, start, code, others) is some(proposal) { found.push(proposal) }
  }

  found
}

// Takes a filler, or none, and the points that have values if that's right.
fn Subject.propose(self, check: Check, start: Placement, filler: u64?, values: Flags) -> Proposal? {
  claim if succeeds and result is some(found) and is_start(check, start) {
    is_fair(found.move, values, check.placement, @mask, check.finding.verdict)
  }

  claim if succeeds and result is some(found) {
    found.move.after < fits.at_sea(values, start.layout, @mask.land, start.top)
  }

  claim if succeeds and result is some(found) and not found.move.is_exact {
    filler == check.filler or check.finding.keeps_to is none
  }

  if values.is_uniform() { return none }
  for layout in [start.layout, start.layout.upside_down()] {
    best = moves.exact_match(values, layout, @mask.land) else continue
    if layout != start.layout and check.finding.is_exact { continue }
    if moves.values_at_sea(values, start, @mask.land) == 0 { return none }
    if @confirm(check, layout, best, filler, values) is some(exact) { return exact }
  }

  if needs_exact_move(check, start, filler) { return none }
  best = try moves.clear_gain(values, start, @mask.land)
  if @could_be_correct(check, start, values) { return none }
  @confirm(check, start.layout, best, filler, values)
}

// Returns the move, if the check at its rows takes the same gaps and confirms it on land.
inline fn Subject.confirm(
  self,
  check: Check,
  layout: Layout,
  best: Score,
  filler: u64?,
  values: Flags,
) -> Proposal? {
  to = Placement { top: best.top, layout }
  moved = @check(to)
  is_confirmed_on_land = moved.finding.verdict is :agrees and moved.finding.keeps_to != :sea
  if not is_confirmed_on_land or moved.filler != filler { return none }

  before = moves.values_at_sea(values, check.placement, @mask.land)
  Proposal {
    move: Move { to, before, after: best.at_sea, is_exact: best.wrong == 0 },
    check: moved,
  }
}

// Whether the field fits its described rows in a way that only an exact match can outweigh.
fn needs_exact_move(check: Check, start: Placement, filler: u64?) -> Bool {
  Finding { verdict, keeps_to, .. } = check.finding
  if verdict is :contradicts(found) and found.better.mismatches == 0 { return true }
  if filler != check.filler and keeps_to is not none { return true }

  // A misplaced band of land can be taken for the sea turned round, so that description is tried.
  keeps_to == :sea and (verdict is :agrees or start != check.placement)
}

// Whether it could be a correct field with no value offshore, which only an exact match may move.
fn Subject.could_be_correct(self, check: Check, start: Placement, values: Flags) -> Bool {
  if check.finding.verdict is :no_coastline { return @is_land_product and @may_be_inshore(start) }

  // Such a field can be told another scan. It mustn't be moved from that, either at once or after
  // it's relabeled.
  check.finding.keeps_to == :land and coast.is_named_for_inshore(values, start, @mask)
}

// Whether some filler would leave values, and none of them offshore, as a correct sparse crop's
// does.
fn Subject.may_be_inshore(self, placement: Placement) -> Bool {
  near_land = @mask.land.widened(placement.top, placement.layout.rows)
  @fillers(placement.layout).any(((_, others)) => {
    others.total() > 0
      and moves.values_at_sea(others, Placement { ..placement, top: 0 }, near_land) == 0
  })
}
