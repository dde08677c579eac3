// Decides whether a field belongs further north or south than it's described.
//
// A move is exact if it leaves values on just the land, and otherwise rough. To be named, it has to
// pass these steps:
// 1. `starts` says what may be tried, going by how the field fits its described rows.
// 2. `exact_move` or `rough_move` finds better rows, for one kind of gaps.
// 3. `confirm` checks the field at those rows, and `best_move` that it would stay there.
import ./coast { Verdict }
import ./fits
import ./flags { Flags }
import ./gaps { Check, Subject, likelihood }
import ./grid { Placement }
import ./layout { Layout }
import ./mask { Mask }
import ./moves { Score }

// Other rows that a field belongs in, with its values at sea as it's described and once it's there.
pub data Move { to: Placement, before: Int, after: Int, is_exact: Bool }

// Returns the move that a report should name: the first that's exact, or else the first that's
// rough.
pub fn find_move(subject: Subject, check: Check) -> Move? {
  claim if succeeds and result is some(move) and check.finding.is_consistent() {
    may_name(subject, move, check)
  }

  if check.placement.layout.rows == subject.mask.lattice.rows { return none }
  var rough: Move? = none
  for start in starts(check) {
    move = best_move(subject, check, start) else continue
    if move.is_exact { return move }
    rough = rough else move
  }

  rough
}

// An orientation in the described rows that a field may be moved from, and how.
data Start {
  placement: Placement,
  rough_by: RoughBy,
  may_flip: Bool = true,         // An exact move may swap north and south.
  may_use_fillers: Bool = true,  // In the wrong rows, the check can miss or mistake a filler.
}

// Which gaps may give a rough move. The chosen ones are those that the check took.
type RoughBy = no_gaps | chosen_gaps | any_gaps

fn starts(check: Check) -> List<Start> {
  claim if check.finding.is_consistent() {
    every start in result { start.suits(check) }
  }

  Check { placement, filler, finding } = check

  // An exact match stands if it's the description. If it's another orientation, it only gives way
  // to an exact move of the description as it is. No filler overrules an exact bitmap.
  if finding.is_exact {
    if finding.verdict is :agrees { return [] }
    may_use_fillers = filler is not none
    return [Start { placement, rough_by: :no_gaps, may_flip: false, may_use_fillers }]
  }

  // A field at sea isn't moved roughly from where it fits. But a misplaced band of land can be
  // taken for the sea turned round, so a description that doesn't fit is still tried.
  (if_it_fits, if_it_doesnt): (RoughBy, RoughBy) = match finding.keeps_to {
    none => (:any_gaps, :any_gaps)
    some(:land) => (:chosen_gaps, :chosen_gaps)
    some(:sea) => (:no_gaps, :chosen_gaps)
  }

  :contradicts(found) = finding.verdict else return [Start { placement, rough_by: if_it_fits }]

  // The orientation that would be named is tried too, or the field could be held back a second time
  // once it's relabeled.
  named = Placement { ..placement, layout: found.better.layout }
  [Start { placement, rough_by: if_it_doesnt }, Start { placement: named, rough_by: if_it_fits }]
}

// A move that's confirmed, with the check at its rows.
data Proposal { move: Move, check: Check }

// If several kinds of gaps propose a move, the likeliest at their new rows is taken, and then one
// that keeps the rows' direction.
inline fn best_move(subject: Subject, check: Check, start: Start) -> Move? {
  var found = proposals(subject, check, start)

  // Once it's relabeled, other gaps mustn't move it on.
  found.retain(
    each => starts(each.check).all(next => proposals(subject, each.check, next).is_empty())
  )
  found.max_by(each => {
    (likelihood(each.check.finding), each.move.to.layout == start.placement.layout)
  })?.move
}

// Tries the bitmap and NaNs alone, and then each filler with them.
fn proposals(subject: Subject, check: Check, start: Start) -> List<Proposal> {
  claim if succeeds and start.suits(check) {
    every found in result { may_name(subject, found.move, check) }
  }

  var found = List<Proposal>()
  plain = Attempt { subject, check, start, filler: none, values: subject.numbers }
  if plain.propose() is some(proposal) { found.push(proposal) }
  if not (subject.is_land_product and start.may_use_fillers) { return found }

  for (filler, values) in subject.fillers(start.placement.layout) {
    filled = Attempt { subject, check, start, filler, values }
    if filled.propose() is some(proposal) { found.push(proposal) }
  }

  found
}

// A search for a move from one start, by one kind of gaps.
data Attempt {
  subject: read Subject,
  check: Check,
  start: Start,
  filler: u64?,
  values: read Flags,  // The points that have values, if that's the filler.
}

fn Attempt.propose(self) -> Proposal? {
  claim if succeeds and result is some(found) and @start.suits(@check) {
    is_fair(found.move, @values, @check.placement, @subject.mask, @check.finding.verdict)
  }

  claim if succeeds and result is some(found) {
    found.move.after
      < fits.at_sea(@values, @start.placement.layout, @subject.mask.land, @start.placement.top)
  }

  claim if succeeds and result is some(found) and not found.move.is_exact and @start.suits(@check) {
    @filler == @check.filler or @check.finding.keeps_to is none
  }

  if @values.is_uniform() { none } else { @exact_move() else @rough_move() }
}

inline fn Attempt.exact_move(self) -> Proposal? {
  (own, land) = (@start.placement.layout, @subject.mask.land)
  for layout in [own, own.upside_down()] {
    if layout != own and not @start.may_flip { break }
    best = moves.exact_match(@values, layout, land) else continue
    if moves.values_at_sea(@values, @start.placement, land) == 0 { return none }
    if @confirm(layout, best) is some(exact) { return exact }
  }

  none
}

inline fn Attempt.rough_move(self) -> Proposal? {
  is_allowed = match @start.rough_by {
    :no_gaps => false
    :chosen_gaps => @filler == @check.filler
    :any_gaps => true
  }

  if not is_allowed { return none }
  best = try moves.clear_gain(@values, @start.placement, @subject.mask.land)

  // This is slow to ask, so it waits until there's a move to turn down.
  if @could_be_correct() { return none }
  @confirm(@start.placement.layout, best)
}

// Whether it could be a correct field with no value offshore, which only an exact match may move.
fn Attempt.could_be_correct(self) -> Bool {
  if @check.finding.verdict is :no_coastline {
    return @subject.is_land_product and may_be_inshore(@subject, @start.placement)
  }

  // Such a field can be told another scan. It mustn't be moved from that, either at once or after
  // it's relabeled.
  @check.finding.keeps_to == :land
    and coast.is_named_for_inshore(@values, @start.placement, @subject.mask)
}

// Whether some filler would leave values, and none of them offshore, as a correct sparse crop's
// does.
fn may_be_inshore(subject: Subject, placement: Placement) -> Bool {
  near_land = subject.mask.land.widened(placement.top, placement.layout.rows)
  subject.fillers(placement.layout).any(((_, others)) => {
    others.total() > 0
      and moves.values_at_sea(others, Placement { ..placement, top: 0 }, near_land) == 0
  })
}

// Returns the move, if the check at its rows takes the same gaps and confirms it on land.
inline fn Attempt.confirm(self, layout: Layout, best: Score) -> Proposal? {
  to = Placement { top: best.top, layout }
  moved = @subject.check(to)
  is_confirmed_on_land = moved.finding.verdict is :agrees and moved.finding.keeps_to != :sea
  if not is_confirmed_on_land or moved.filler != @filler { return none }

  before = moves.values_at_sea(@values, @check.placement, @subject.mask.land)
  Proposal {
    move: Move { to, before, after: best.at_sea, is_exact: best.wrong == 0 },
    check: moved,
  }
}

// What holds of a move that's named in place of a verdict, by the same gaps.
pub spec fn is_fair(
  move: Move,
  values: Flags,
  described: Placement,
  mask: Mask,
  verdict: Verdict,
) -> Bool {
  (to, land) = (move.to, mask.land)
  is_true = move.before == fits.at_sea(values, described.layout, land, described.top)
    and move.after == fits.at_sea(values, to.layout, land, to.top)
    and move.is_exact == (fits.wrong_points(values, to.layout, land, to.top, :land) == 0)

  // An exact match only gives way to another. A description that stood only gives way to fewer
  // values at sea, and to an exact match if it had none offshore.
  is_true
    and if verdict is :contradicts(found) {
      move.is_exact or found.better.mismatches > 0
    } else {
      move.after < move.before
        and (move.is_exact or not fits.is_inshore(values, described.layout, land, described.top))
    }
}

// A move is fair by the bitmap and NaNs, unless it's a filler's. Against gaps that keep to one
// surface, that has to be exact.
pub spec fn may_name(subject: Subject, move: Move, check: Check) -> Bool {
  check.filler is not none
    or is_fair(move, subject.numbers, check.placement, subject.mask, check.finding.verdict)
    or (subject.is_land_product
      and not check.finding.is_exact
      and (move.is_exact or check.finding.keeps_to is none))
}

// What the claims above need to know of a start.
spec fn Start.suits(self, check: Check) -> Bool {
  Check { placement, filler, finding } = check
  finding.is_consistent()
    and (@placement == placement or finding.verdict is :contradicts(_))
    and (@rough_by is not :any_gaps or finding.keeps_to is none)
    and if finding.is_exact {
      @rough_by is :no_gaps and (filler is not none or not @may_use_fillers)
    } else {
      true
    }
}
