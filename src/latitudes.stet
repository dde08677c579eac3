// Decides whether a field belongs further north or south than it's described.
import ./coast { Finding, Verdict }
import ./fits
import ./flags { Flags }
import ./gaps { Check, Subject, is_exact_as_described, likelihood }
import ./grid { Placement }
import ./layout { Layout }
import ./mask { Mask }
import ./moves { Score }

// Other rows that a field belongs in, with its values at sea as it's described and once it's there.
pub data Move { to: Placement, before: Int, after: Int, is_exact: Bool }

// What holds of a move that's named in place of a verdict, by the same gaps.
pub spec fn is_fair(
  move: Move,
  values: Flags,
  described: Placement,
  mask: Mask,
  verdict: Verdict,
) -> Bool {
  (to, land) = (move.to, mask.land)
  is_true = move.before == fits.at_sea(values, described.layout, land, described.top)
    and move.after == fits.at_sea(values, to.layout, land, to.top)
    and move.is_exact == (fits.wrong_points(values, to.layout, land, to.top, :land) == 0)

  // An exact match only gives way to another. A description that stood only gives way to fewer
  // values at sea, and to an exact match if it had none offshore.
  is_true
    and if verdict is :contradicts(found) {
      move.is_exact or found.better.mismatches > 0
    } else {
      move.after < move.before
        and (move.is_exact or not fits.is_inshore(values, described.layout, land, described.top))
    }
}

// A move that meets its conditions, with the check at its rows.
data Proposal { move: Move, check: Check }

// Returns the move that a report should name, if there is one.
pub fn find_move(subject: Subject, check: Check) -> Move? {
  claim if succeeds and result is some(move) { may_name(subject, move, check) }

  described = check.placement
  if described.layout.rows == subject.mask.lattice.rows { return none }
  own = move_from(subject, check, described)
  :contradicts(found) = check.finding.verdict else return own
  if check.finding.is_exact or own?.is_exact == true { return own }

  // Otherwise it would be held back a second time, once it's relabeled.
  turned = move_from(subject, check, Placement { ..described, layout: found.better.layout })
  if turned?.is_exact == true { turned } else { own else turned }
}

// If several kinds of gaps propose a move, the likeliest at their new rows is taken, and then one
// that keeps the rows' direction.
inline fn move_from(subject: Subject, check: Check, start: Placement) -> Move? {
  var found = proposals(subject, check, start)

  // Once it's relabeled, other gaps mustn't move it on.
  found.retain(proposal => proposals(subject, proposal.check, proposal.move.to).is_empty())
  found.max_by(each => (likelihood(each.check.finding), each.move.to.layout == start.layout))?.move
}

// Whether moves may be tried from here. Only a description that's contradicted has a second start.
spec fn is_start(check: Check, start: Placement) -> Bool {
  start == check.placement or check.finding.verdict is :contradicts(_)
}

// A move is fair by the bitmap and NaNs, unless it's a filler's. Against gaps that keep to one
// surface, that has to be exact.
pub spec fn may_name(subject: Subject, move: Move, check: Check) -> Bool {
  check.filler is not none
    or is_fair(move, subject.numbers, check.placement, subject.mask, check.finding.verdict)
    or (subject.is_land_product
      and not check.finding.is_exact
      and (move.is_exact or check.finding.keeps_to is none))
}

// In the wrong rows a filler can be missed or mistaken, so this tries every one, unless the bitmap
// and NaNs match exactly.
fn proposals(subject: Subject, check: Check, start: Placement) -> List<Proposal> {
  claim if succeeds and is_start(check, start) {
    every found in result { may_name(subject, found.move, check) }
  }

  var found = List<Proposal>()
  if is_exact_as_described(check.finding) { return found }
  if propose(subject, check, start, none, subject.numbers) is some(proposal) {
    found.push(proposal)
  }

  if not subject.is_land_product or (check.filler is none and check.finding.is_exact) {
    return found
  }

  for (code, others) in subject.fillers(start.layout) {
    if propose(subject, check, start, code, others) is some(proposal) { found.push(proposal) }
  }

  found
}

// Takes a filler, or none, and the points that have values if that's right.
fn propose(
  subject: Subject,
  check: Check,
  start: Placement,
  filler: u64?,
  values: Flags,
) -> Proposal? {
  claim if succeeds and result is some(found) and is_start(check, start) {
    is_fair(found.move, values, check.placement, subject.mask, check.finding.verdict)
  }

  claim if succeeds and result is some(found) {
    found.move.after < fits.at_sea(values, start.layout, subject.mask.land, start.top)
  }

  claim if succeeds and result is some(found) and not found.move.is_exact {
    filler == check.filler or check.finding.keeps_to is none
  }

  if values.is_uniform() { return none }
  for layout in [start.layout, start.layout.upside_down()] {
    best = moves.exact_match(values, layout, subject.mask.land) else continue
    if layout != start.layout and check.finding.is_exact { continue }
    if moves.values_at_sea(values, start, subject.mask.land) == 0 { return none }
    if confirm(subject, check, layout, best, filler, values) is some(exact) { return exact }
  }

  if needs_exact_move(check, start, filler) { return none }
  best = try moves.clear_gain(values, start, subject.mask.land)
  if could_be_correct(subject, check, start, values) { return none }
  confirm(subject, check, start.layout, best, filler, values)
}

// Returns the move, if the check at its rows takes the same gaps and confirms it on land.
inline fn confirm(
  subject: Subject,
  check: Check,
  layout: Layout,
  best: Score,
  filler: u64?,
  values: Flags,
) -> Proposal? {
  to = Placement { top: best.top, layout }
  moved = subject.check(to)
  is_confirmed_on_land = moved.finding.verdict is :agrees and moved.finding.keeps_to != :sea
  if not is_confirmed_on_land or moved.filler != filler { return none }

  before = moves.values_at_sea(values, check.placement, subject.mask.land)
  Proposal {
    move: Move { to, before, after: best.at_sea, is_exact: best.wrong == 0 },
    check: moved,
  }
}

// Whether the field fits its described rows in a way that only an exact match can outweigh.
fn needs_exact_move(check: Check, start: Placement, filler: u64?) -> Bool {
  Finding { verdict, keeps_to, .. } = check.finding
  if verdict is :contradicts(found) and found.better.mismatches == 0 { return true }
  if filler != check.filler and keeps_to is not none { return true }

  // A misplaced band of land can be taken for the sea turned round, so that description is tried.
  keeps_to == :sea and (verdict is :agrees or start != check.placement)
}

// Whether it could be a correct field with no value offshore, which only an exact match may move.
fn could_be_correct(subject: Subject, check: Check, start: Placement, values: Flags) -> Bool {
  if check.finding.verdict is :no_coastline {
    return subject.is_land_product and may_be_inshore(subject, start)
  }

  // Such a field can be told another scan. It mustn't be moved from that, either at once or after
  // it's relabeled.
  check.finding.keeps_to == :land and coast.is_named_for_inshore(values, start, subject.mask)
}

// Whether some filler would leave values, and none of them offshore, as a correct sparse crop's
// does.
fn may_be_inshore(subject: Subject, placement: Placement) -> Bool {
  near_land = subject.mask.land.widened(placement.top, placement.layout.rows)
  subject.fillers(placement.layout).any(((_, others)) => {
    others.total() > 0
      and moves.values_at_sea(others, Placement { ..placement, top: 0 }, near_land) == 0
  })
}
