// Works out which of a field's points are gaps, and has its description judged by them, first in
// its own rows and then in others.
//
// A bitmap and NaNs say so themselves. A land-surface product may also have a filler, such as 0 or
// 9999, which can only be told from its other numbers by where it is.
import ./coast { Finding, Move, Verdict }
import ./fits
import ./flags { Flags }
import ./footprint
import ./grid { Placement }
import ./layout { Layout }
import ./mask { Mask }
import ./moves
import ./output { BlockSize }
import ./stored { Stored }

pub fn judge(
  stored: Stored,
  is_land_product: Bool,
  placement: Placement,
  mask: Mask,
  block_size: BlockSize,
) -> Verdict {
  // A bitmap is always checked, unless the values are floats, whose NaNs are gaps too. Its verdict
  // is the field's, unless the bitmap shows its rows to be misplaced, or it's a land product whose
  // bitmap neither keeps to the land nor matches exactly.
  claim if succeeds and not stored.packing.is_float() and stored.present is some(present) {
    any coast.judge(gaps, placed, _, _) returned found {
      identical(gaps, present)
        and placed == placement
        and (result == found.verdict
          or (result is :misplaced(move) and is_fair(move, present, placement, mask, found.verdict))
          or (is_land_product and found.keeps_to != :land and not found.is_exact))
    }
  }

  if stored.packing.numbers() is some(range) {
    numbers = footprint.where_in(stored, range, block_size)
    Subject { stored, numbers, is_land_product, mask, block_size }.judge(placement)
  } else if stored.present is some(present) {
    Subject { stored, numbers: present, is_land_product, mask, block_size }.judge(placement)
  } else if is_land_product {
    numbers = Flags.all_set(stored.points)
    Subject { stored, numbers, is_land_product, mask, block_size }.judge(placement)
  } else {
    :no_coastline
  }
}

// What holds of a move that's named in place of a verdict, by the same gaps.
spec fn is_fair(
  move: Move,
  gaps: Flags,
  described: Placement,
  mask: Mask,
  verdict: Verdict,
) -> Bool {
  (to, land) = (move.to, mask.land)
  is_true = move.before == fits.at_sea(gaps, described.layout, land, described.top)
    and move.after == fits.at_sea(gaps, to.layout, land, to.top)
    and move.is_exact == (fits.wrong_points(gaps, to.layout, land, to.top, :land) == 0)

  // An exact match only gives way to another. A description that stood only gives way to fewer
  // values at sea, and to an exact match if it had none offshore.
  is_true
    and if verdict is :contradicts(found) {
      move.is_exact or found.better.mismatches > 0
    } else {
      move.after < move.before
        and (move.is_exact or not fits.is_inshore(gaps, described.layout, land, described.top))
    }
}

// A field that's being judged.
type Subject {
  stored: read Stored,
  numbers: read Flags,  // The points that have a number, and not a gap in the bitmap or a NaN.
  is_land_product: Bool,
  mask: read Mask,
  block_size: BlockSize,
}

// What the check of orientations finds at some rows, and the filler that it takes, if any.
data Check { placement: Placement, filler: u64? = none, finding: Finding }

inline fn Subject.judge(self, described: Placement) -> Verdict {
  check = @check(described)
  if @find_move(check) is some(move) { :misplaced(move) } else { check.finding.verdict }
}

inline fn Subject.check(self, placement: Placement) -> Check {
  plain = Check { placement, finding: coast.judge(@numbers, placement, @mask, @is_land_product) }
  if not @looks_for_filler(plain) { return plain }

  // These gaps may only be the outline of a region, which can resemble the land or the sea too.
  filled = @check_fillers(placement) else return plain
  needed = max(coast.min_correlation, filled.finding.correlation)
  if plain.finding.keeps_to != :sea and plain.finding.correlation >= needed {
    plain
  } else {
    filled
  }
}

// In other fields, such as rain, a common value says nothing about the sea.
fn Subject.looks_for_filler(self, check: Check) -> Bool {
  is_settled = check.finding.keeps_to == :land or check.finding.is_exact
  @is_land_product and (check.filler is not none or not is_settled)
}

// Tries each common number as the filler, and returns the likeliest that leaves some values.
fn Subject.check_fillers(self, placement: Placement) -> Check? {
  total = @numbers.total()
  var taken = List<Check>()
  for code in footprint.common_codes(@stored, @numbers) {
    others = @without_filler(code, placement.layout) else continue

    // A number that most values don't have is only a filler if the others are on land, or match the
    // sea exactly.
    values = others.total()
    is_majority = 2 * values < total
    may_be_filler = is_majority
      or coast.may_match_sea(values, placement, @mask)
      or coast.may_keep_to_land(values, placement, @mask)
    if values == 0 or not may_be_filler { continue }
    found = coast.judge(others, placement, @mask, true)
    if is_majority or found.is_exact or found.keeps_to == :land {
      taken.push(Check { placement, filler: code, finding: found })
    }
  }

  taken.max_by(check => likelihood(check.finding))
}

// Returns the points that have any other number, unless too few have this one for it to be a
// filler.
fn Subject.without_filler(self, code: u64, layout: Layout) -> Flags? {
  (others, total) = (footprint.without(code, @stored, @numbers, @block_size), @numbers.total())
  filled = total - others.total()
  may_be_lone = filled <= 1 + Int(layout.repeats_edge)
  if may_be_lone or 8 * filled <= total { none } else { others }
}

// An exact match comes first. Then a number that fills the sea comes before one that covers much of
// the land. Of exact matches that tie, the description's wins.
fn likelihood(found: Finding) -> (Bool, Bool, Bool, F64) {
  (found.is_exact, found.keeps_to == :land, is_exact_as_described(found), found.correlation)
}

fn is_exact_as_described(found: Finding) -> Bool { found.is_exact and found.verdict is :agrees }

// A move that meets its conditions, with the check at its rows.
data Proposal { move: Move, check: Check }

// Returns the move that a report should name, if there is one.
fn Subject.find_move(self, check: Check) -> Move? {
  claim if succeeds and result is some(move) and not @looks_for_filler(check) {
    is_fair(move, @numbers, check.placement, @mask, check.finding.verdict)
  }

  (described, verdict) = (check.placement, check.finding.verdict)
  if described.layout.rows == @mask.lattice.rows { return none }

  // A field isn't moved from where it fits the sea. But a misplaced band of land can be taken for
  // the sea turned round, so that description is still tried.
  is_at_sea = check.finding.keeps_to == :sea
  if is_at_sea and verdict is :agrees { return none }
  if @move_from(check, described) is some(move) { return move }
  :contradicts(found) = verdict else return none
  if is_at_sea {
    none
  } else {
    @move_from(check, Placement { ..described, layout: found.better.layout })
  }
}

// If several kinds of gaps propose a move, the likeliest at their new rows is taken.
inline fn Subject.move_from(self, check: Check, start: Placement) -> Move? {
  var found = @proposals(check, start)

  // Once it's relabeled, other gaps mustn't move it on.
  found.retain(proposal => @proposals(proposal.check, proposal.move.to).is_empty())
  found.max_by(proposal => likelihood(proposal.check.finding))?.move
}

// Whether moves may be tried from here. Only a description that's contradicted has a second start.
spec fn is_start(check: Check, start: Placement) -> Bool {
  start == check.placement or check.finding.verdict is :contradicts(_)
}

// In the wrong rows a filler can be missed or mistaken, so this tries all the gaps that the check
// did.
fn Subject.proposals(self, check: Check, start: Placement) -> List<Proposal> {
  claim if succeeds and not @looks_for_filler(check) and is_start(check, start) {
    every found in result {
      is_fair(found.move, @numbers, check.placement, @mask, check.finding.verdict)
    }
  }

  var found = List<Proposal>()
  if is_exact_as_described(check.finding) { return found }
  if @propose(check, start, none, @numbers) is some(proposal) { found.push(proposal) }
  if not @looks_for_filler(check) { return found }

  for code in footprint.common_codes(@stored, @numbers) {
    others = @without_filler(code, start.layout) else continue
    if @propose(check, start, code, others) is some(proposal) { found.push(proposal) }
  }

  found
}

// Takes a filler, or none, and the points that have values if that's right.
fn Subject.propose(self, check: Check, start: Placement, filler: u64?, values: Flags) -> Proposal? {
  claim if succeeds and result is some(found) and is_start(check, start) {
    is_fair(found.move, values, check.placement, @mask, check.finding.verdict)
  }

  if values.is_uniform() { return none }
  best = try moves.clear_gain(values, start, @mask.land)
  is_exact = best.wrong == 0
  if not is_exact and @needs_exact_move(check, start, filler, values) { return none }

  to = Placement { ..start, top: best.top }
  moved = @check(to)
  is_confirmed_on_land = moved.finding.verdict is :agrees and moved.finding.keeps_to != :sea
  if not is_confirmed_on_land or moved.filler != filler { return none }

  before = moves.values_at_sea(values, check.placement, @mask.land)
  Proposal { move: Move { to, before, after: best.at_sea, is_exact }, check: moved }
}

// Whether the field fits its described rows in a way that only an exact match can outweigh.
fn Subject.needs_exact_move(
  self,
  check: Check,
  start: Placement,
  filler: u64?,
  values: Flags,
) -> Bool {
  Finding { verdict, keeps_to, .. } = check.finding
  if verdict is :contradicts(found) and found.better.mismatches == 0 { return true }
  if verdict is :no_coastline and @is_land_product { return @may_be_inshore(start) }
  if filler != check.filler { return keeps_to is not none }

  // A correct field with no value offshore can be told another scan. It mustn't be moved from that,
  // either at once or after it's relabeled.
  keeps_to == :land and coast.is_named_for_inshore(values, start, @mask)
}

// Whether some filler would leave values, and none of them offshore, as a correct sparse crop's
// does.
fn Subject.may_be_inshore(self, placement: Placement) -> Bool {
  near_land = @mask.land.widened(placement.top, placement.layout.rows)
  footprint.common_codes(@stored, @numbers).any(code => {
    @without_filler(code, placement.layout) is some(others)
      and others.total() > 0
      and moves.values_at_sea(others, Placement { ..placement, top: 0 }, near_land) == 0
  })
}
