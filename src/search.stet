// Finds the orientation in which a footprint fits a surface best.
//
// The answer is that of counting the mismatches in every scan order and at every start. But most
// are ruled out by their blocks, and most of the rest after a few rows.
import parallel
import ./blocks { Group, ValueBlocks }
import ./chart { Chart }
import ./fits { wrong_points }
import ./flags { Flags }
import ./grid { Placement }
import ./layout { Index, Layout, Scan, all_scans }
import ./mask { Mask }
import ./plane { Plane }
import ./trial { Surface, Trial, scattered }

part proofs/search

pub data Fit { layout: Layout, mismatches: Size }

// A fit, and how well the footprint then correlates with the surface.
pub data Match { fit: Fit, correlation: F64 }

// An exact match correlates at least so well, even with rounding.
pub const exact_correlation = 0.9

pub type Search {
  pub readonly footprint: read Flags,
  pub readonly mask: read Mask,
  pub readonly top: Index,
  pub readonly described: Fit,  // Its mismatches are with the land.
  as_described: Plane,
  blocks: ValueBlocks,
  land_points: Index,
}
  claim identical(@blocks.footprint, @footprint) and @blocks.stored_as == @described.layout
  claim @described.layout.columns == @mask.land.columns
    and @top + @described.layout.rows <= @mask.land.rows
  claim fits.is_shown(@as_described, @footprint, @described.layout)
  claim @described.mismatches
    == wrong_points(@footprint, @described.layout, @mask.land, @top, :land)
  claim @land_points == fits.points(@mask.land, @top, @described.layout.rows, :land)
    and @land_points <= @described.layout.rows * @described.layout.columns

pub spec fn Search.may_have(self, layout: Layout) -> Bool {
  fits.is_turned(layout, @described.layout)
}

pub spec fn Search.wrong(self, layout: Layout, surface: Surface) -> Int {
  wrong_points(@footprint, layout, @mask.land, @top, surface)
}

// How far east of the described start a layout's is.
pub spec fn Search.roll_of(self, layout: Layout) -> Int {
  (layout.first_column - @described.layout.first_column).floor_mod(@described.layout.columns)
}

// Returns none if the footprint matches the land exactly as it's described.
pub fn Search.new(footprint: read Flags, placement: Placement, mask: read Mask) -> Search? {
  claim (result is none)
    == (wrong_points(footprint, placement.layout, mask.land, placement.top, :land) == 0)
  claim if result is some(search) {
    identical(search.footprint, footprint)
      and identical(search.mask, mask)
      and search.top == placement.top
      and search.described.layout == placement.layout
  }

  Placement { top, layout } = placement
  as_described = Plane.of(footprint, layout)
  mismatches = Trial.new(as_described, mask.land, top, :land).all_mismatches(layout.west_column())
  proof fits.counts_plane(
    as_described,
    footprint,
    layout,
    mask.land,
    top,
    :land,
    layout.west_column(),
  )
  proof fits.rolls_wrong(footprint, layout, layout, mask.land, top, :land, layout.west_column())
  proof fits.counts_points(mask.land, top, layout.rows)
  if mismatches == 0 { return none }
  Search {
    footprint,
    mask,
    top,
    described: Fit { layout, mismatches },
    as_described,
    blocks: ValueBlocks.of(footprint, layout),
    land_points: mask.land.land_in_rows(top, layout.rows),
  }
}

fn Search.points(self) -> Int { @described.layout.rows * @described.layout.columns }

pub fn Search.described_fit(self, surface: Surface) -> Fit {
  claim result.layout == @described.layout and result.mismatches == @wrong(result.layout, surface)

  proof counts_sea(self, @described.layout)
  Fit { ..@described, mismatches: surface.share(@described.mismatches, @points()) }
}

// Pearson's correlation of the footprint with the surface, or 0 if either is the same everywhere.
fn Search.correlation(self, surface: Surface, values: Index, on_surface: Index) -> F64 {
  found = with_land(@points(), values, @land_points, surface.share(on_surface, values))
  if surface is :land { found } else { -found }
}

fn with_land(points: Int, values: Int, land: Int, on_land: Int) -> F64 {
  (all, ones, land_ones) = (F64(points), F64(values), F64(land))
  spread = ones * (all - ones) * land_ones * (all - land_ones)
  if spread == 0.0 { return 0.0 }
  (F64(on_land) * all - ones * land_ones) / spread.sqrt()
}

spec fn Search.turned(self, scan: Scan) -> Layout { Layout { ..@described.layout, scan } }

spec fn Search.placed(self, surface: Surface, scan: Scan, offset: Int) -> Int {
  fits.placed(@footprint, @turned(scan), @mask.land, @top, surface, offset)
}

spec fn Search.correlates(
  self,
  surface: Surface,
  values: Int,
  on_surface: Int,
  least: F64,
) -> Bool {
  opaque

  0 <= on_surface <= values <= @points() and @correlation(surface, values, on_surface) >= least
}

// Whether the footprint correlates at least so well with the surface, if it has this layout.
pub spec fn Search.fits_well(self, layout: Layout, surface: Surface, least: F64) -> Bool {
  values = fits.values(@footprint, @turned(layout.scan))
  @correlates(surface, values, @placed(surface, layout.scan, layout.west_column()), least)
}

fn Search.mismatches(self, surface: Surface, values: Int, on_surface: Int) -> Int {
  values + surface.share(@land_points, @points()) - 2 * on_surface
}

// Returns the most mismatches that so many values can have and still correlate so well, if any can.
fn Search.most_mismatches(self, surface: Surface, values: Index, min_correlation: F64) -> Int? {
  claim every on_surface in 0..=@room(surface) {
    if @correlates(surface, values, on_surface, min_correlation) {
      result is some(most) and values + @room(surface) - 2 * on_surface <= most
    }
  }

  room = min(values, surface.share(@land_points, @points()))
  var low = 0, high = room + 1
  while low < high {
    invariant 0 <= low <= high <= room + 1

    // Correlations rise with the values on the surface, so all that's below `low` is ruled out.
    invariant every fewer in 0..low { not @correlates(surface, values, fewer, min_correlation) }

    middle = (low + high) / 2
    if @correlation(surface, values, middle) >= min_correlation {
      high = middle
    } else {
      prove every fewer in 0..=middle {
        not @correlates(surface, values, fewer, min_correlation)
      } by {
        if values <= @points() { correlation_rises(self, surface, values, fewer, middle) }
      }

      low = middle + 1
    }
  }

  if low <= room { @mismatches(surface, values, low) } else { none }
}

// The lowest wins. A tie goes to the scan that's nearest the description, and then to the first
// start going east from the described one.
data Score { mismatches: Int, scan_rank: Int, roll: Int }

Score is Ordered

// Returns the most mismatches with which an orientation would beat this score.
fn Score.limit_for(self, scan_rank: Int, roll: Int) -> Int {
  claim every mismatches: Int {
    (mismatches > result) == @is_at_most(mismatches, scan_rank, roll)
  }

  @mismatches - Int((scan_rank, roll) >= (@scan_rank, @roll))
}

// In how many ways two scans differ.
pub fn changes(scan: Scan, other: Scan) -> Int {
  Int(scan.westward != other.westward)
    + Int(scan.northward != other.northward)
    + Int(scan.by_columns != other.by_columns)
    + Int(scan.alternating != other.alternating)
}

spec fn are_nearest_first(scans: [Scan], described: Scan) -> Bool {
  (every scan: Scan { scans.has(scan) })
    and scans.get(0) == described
    and every j in 0..scans.size {
      every i in 0..j {
        scans[i] != scans[j] and changes(scans[i], described) <= changes(scans[j], described)
      }
    }
}

fn scans_near(described: Scan) -> List<Scan> {
  claim are_nearest_first(result, described)

  prove all_scans.all_distinct(scan => scan)
  scans = all_scans.sorted_by(scan => changes(scan, described))
  prove scans.has(described)
  proof permutation_distinct(scans, all_scans, scan => scan)
  prove every j in 0..scans.size {
    every i in 0..j { scans[i] != scans[j] }
  }

  prove every j in 0..scans.size {
    every i in 0..j { changes(scans[i], described) <= changes(scans[j], described) }
  }

  prove changes(scans[0], described) == 0
  scans
}

// A scan order, with the groups of offsets that could win, most promising first.
data Candidate { scan: Scan, rank: Int, values: Int, groups: List<Group> }

// Returns the best fit. If that correlates by less than `min_correlation`, it may return none.
pub fn Search.best(self, surface: Surface, min_correlation: F64) -> Match? {
  claim if result is some(found) {
    @may_have(found.fit.layout) and found.fit.mismatches == @wrong(found.fit.layout, surface)
  }

  // No scan and start fit better. Of any that fit as well, it has the fewest changes to the scan,
  // and is that scan's first start going east.
  claim every other: Layout {
    if result is some(found) and @may_have(other) { @is_no_worse(found.fit, other, surface) }
  }

  // It only gives up if no scan and start correlate well enough.
  claim every other: Layout {
    if result is none and @may_have(other) { not @fits_well(other, surface, min_correlation) }
  }

  claim if result is some(found) {
    every least: F64 {
      (found.correlation >= least) == @fits_well(found.fit.layout, surface, least)
    }
  }

  described = @described.layout
  scans = scans_near(described.scan)
  limit = try @limit(scans, surface, min_correlation)
  start = Score {
    mismatches: min(@described_fit(surface).mismatches, limit + 1),
    scan_rank: 0,
    roll: 0,
  }

  proof counts_layout(self, surface, described)
  best = @improve_all(scans, surface, start)
  prove every other: Layout {
    if @may_have(other) {
      best.mismatches <= @wrong(other, surface)
        and if best.mismatches == @wrong(other, surface)
            and scans.get(best.scan_rank) is some(scan) {
              changes(scan, described.scan) <= changes(other.scan, described.scan)
                and (scan != other.scan or best.roll <= @roll_of(other))
            }
    }
  } by {
    beats_layout(self, scans, surface, best, other)
  }

  Score { mismatches, scan_rank, roll } = best
  if mismatches > limit { return none }
  prove @is_score(scans, surface, best)
  scan = scans[scan_rank]
  found = Layout {
    ..described,
    scan,
    first_column: (described.first_column + roll) % described.columns,
  }

  values = @blocks.values(scan)
  on_surface = (@mismatches(surface, values, 0) - mismatches) / 2
  prove found.west_column() == @offset_of(scan, roll) and @roll_of(found) == roll
  proof counts_layout(self, surface, found)
  proof counts_offset(self, surface, scan, found.west_column())
  Match {
    fit: Fit { layout: found, mismatches },
    correlation: @correlation(surface, values, on_surface),
  }
}

pub spec fn Search.is_no_worse(self, fit: Fit, other: Layout, surface: Surface) -> Bool {
  scan = @described.layout.scan
  fit.mismatches < @wrong(other, surface)
    or (fit.mismatches == @wrong(other, surface)
      and changes(fit.layout.scan, scan) <= changes(other.scan, scan)
      and (fit.layout.scan != other.scan or @roll_of(fit.layout) <= @roll_of(other)))
}

// Returns the most mismatches that any scan can have and still correlate so well, if any can.
fn Search.limit(self, scans: [Scan], surface: Surface, min_correlation: F64) -> Int? {
  claim every layout: Layout {
    if @may_have(layout)
        and scans.has(layout.scan)
        and @fits_well(layout, surface, min_correlation) {
      result is some(most) and @wrong(layout, surface) <= most
    }
  }

  var limit: Int? = none
  for scan in scans {
    found = @most_mismatches(surface, @blocks.values(scan), min_correlation)
    prove every layout: Layout {
      if @may_have(layout)
          and layout.scan == scan
          and @fits_well(layout, surface, min_correlation) {
        found is some(most) and @wrong(layout, surface) <= most
      }
    } by {
      counts_layout(self, surface, layout)
      counts_offset(self, surface, scan, layout.west_column())
    }

    if found is some(most) { limit = max(limit else most, most) }
  }

  limit
}

// Returns the scans as candidates, most promising first.
fn Search.candidates(self, scans: [Scan], surface: Surface) -> List<Candidate> {
  claim @are_candidates(result, scans, surface)
  claim every rank in 0..scans.size {
    any candidate in result { candidate.rank == rank }
  }

  reach = @mask.reach(@top, @described.layout.rows, surface)
  var candidates = List<Candidate>()
  for rank, scan in scans {
    invariant candidates.size == rank and every i in 0..rank { candidates[i].rank == i }

    groups = @blocks.groups(scan, reach).sorted_by(group => -group.most)
    candidate = Candidate { scan, rank, values: @blocks.values(scan), groups }
    prove @is_candidate(candidate, surface)
    candidates.push(candidate)
  }

  candidates.sorted_by(candidate => -candidate.groups[0].most)
}

// Returns the best score of any of the scans, or `start` if none beats that.
fn Search.improve_all(self, scans: [Scan], surface: Surface, start: Score) -> Score {
  claim result == start or @is_score(scans, surface, result)
  claim @wins(scans, surface, result)

  candidates = @candidates(scans, surface)
  var best = start, to_sweep = List<Candidate>()
  for done, candidate in candidates {
    invariant best == start or @is_score(scans, surface, best)
    invariant @are_candidates(to_sweep, scans, surface)
    invariant every i in 0..done {
      @loses(candidates[i], surface, best) or to_sweep.has(candidates[i])
    }

    if not @is_hopeful(candidate, surface, best) { continue }
    spec was = best
    is_settled = @with_plane(candidate.scan, map => @improve(candidate, map, surface, edit best))
    prove every i in 0..done {
      if @loses(candidates[i], surface, was) { @loses(candidates[i], surface, best) }
    } by {
      still_loses(self, candidates[i], surface, was, best)
    }

    if not is_settled { to_sweep.push(candidate) }
  }

  best = @sweep_all(to_sweep, surface, best)
  prove every candidate in candidates { @loses(candidate, surface, best) }

  prove every candidate in candidates {
    every offset in 0..@described.layout.columns { @loses_at(candidate, surface, best, offset) }
  } by {
    unfold @loses(candidate, surface, best)
  }

  best
}

// The likeliest goes first, since it may rule out the rest. Those go to any cores that are idle.
fn Search.sweep_all(self, candidates: [Candidate], surface: Surface, start: Score) -> Score {
  proved require every candidate in candidates { @is_candidate(candidate, surface) }
  claim result == start or any candidate in candidates { @is_score_of(candidate, surface, result) }
  claim result.is_no_worse(start)
    and every candidate in candidates { @loses(candidate, surface, result) }

  likeliest = candidates.first() else return start
  first = @sweep(likeliest, surface)
  var best = min(start, first), rest = List<Candidate>()
  proof still_loses(self, likeliest, surface, first, best)
  for i in 1..candidates.size {
    invariant every j in 0..i {
      @loses(candidates[j], surface, best) or rest.has(candidates[j])
    }

    if @is_hopeful(candidates[i], surface, best) { rest.push(candidates[i]) }
  }

  spec was = best
  scores = parallel.map(rest, candidate => @sweep(candidate, surface))
  prove every i in 0..rest.size {
    @is_score_of(rest[i], surface, scores[i]) and @loses(rest[i], surface, scores[i])
  }

  for done, score in scores {
    invariant best.is_no_worse(was) and every i in 0..done { best.is_no_worse(scores[i]) }

    prove candidates.has(rest[done]) and @is_score_of(rest[done], surface, score)
    best = min(best, score)
  }

  prove every i in 0..rest.size { @loses(rest[i], surface, best) }

  best
}

inline fn Search.with_plane<T: Owned>(self, scan: Scan, use: fn(Plane) -> T) -> T {
  if scan == @described.layout.scan {
    use(@as_described)
  } else {
    use(Plane.of(@footprint, Layout { ..@described.layout, scan }))
  }
}

// Returns how many of a candidate's groups might still beat the best.
fn Search.hopeful_groups(self, candidate: Candidate, surface: Surface, best: Score) -> Int {
  proved require @is_candidate(candidate, surface)
  claim result >= 0 and every i in result..candidate.groups.size {
    @is_hopeless(candidate, surface, best, candidate.groups[i])
  }

  limit = best.limit_for(candidate.rank, 0)
  room = surface.share(@land_points, @points())
  count =
    candidate.groups.partition_point(group => candidate.values + room - 2 * group.most <= limit)
  count
}

fn Search.is_hopeful(self, candidate: Candidate, surface: Surface, best: Score) -> Bool {
  proved require @is_candidate(candidate, surface)
  claim result or @loses(candidate, surface, best)

  if @hopeful_groups(candidate, surface, best) > 0 { return true }
  proof loses_by_groups(self, candidate, surface, best)
  false
}

// Returns how far east of the described start a scan's is, if its west end is at this offset.
fn Search.roll(self, scan: Scan, offset: Index) -> Int {
  claim result == @roll_to(scan, offset) and 0 <= result < @described.layout.columns
  claim offset >= @described.layout.columns or @offset_of(scan, result) == offset

  (offset - Layout { ..@described.layout, scan }.west_column()).floor_mod(@described.layout.columns)
}

// Tries a candidate's offsets one by one. Returns false if it gave up, since a footprint that fits
// nowhere well can't be ruled out early, and is quicker to sweep.
fn Search.improve(
  self,
  candidate: Candidate,
  map: Plane,
  surface: Surface,
  edit best: Score,
) -> Bool {
  spec is_fair =
    @is_candidate(candidate, surface) and fits.is_shown(map, @footprint, @turned(candidate.scan))
  proved require is_fair
  claim best.is_no_worse(old best) and (best == old best or @is_score_of(candidate, surface, best))
  claim if result { @loses(candidate, surface, best) }

  trial = Trial.new(map, @mask.land, @top, surface)
  proof counts_plane(self, map, surface, candidate.scan)
  var sweep_work: Int? = none
  for done, group in candidate.groups {
    invariant best.is_no_worse(old best)
      and (best == old best or @is_score_of(candidate, surface, best))
    invariant every i in 0..done { @group_loses(candidate, surface, best, candidate.groups[i]) }

    work = @try_group(candidate, group, trial, edit best) else return false
    prove every i in 0..=done { @group_loses(candidate, surface, best, candidate.groups[i]) }
    groups_left = @hopeful_groups(candidate, surface, best) - done - 1
    if groups_left <= 0 { break }
    cost = sweep_work else trial.sweep_work()
    sweep_work = cost
    if work > cost / groups_left { return false }
  }

  proof loses_by_groups(self, candidate, surface, best)
  true
}

// A group may take this much work before it's compared with a sweep. At a tenth of a degree none
// can.
const min_work_limit = 1 << 24

// Returns what that cost, or none if it gave up once that was more than a sweep would.
inline fn Search.try_group(
  self,
  candidate: Candidate,
  group: Group,
  trial: Trial,
  edit best: Score,
) -> Int? {
  spec surface = trial.surface
  proved require every offset in 0..@described.layout.columns {
    trial.true_count(offset) == @wrong_at(surface, candidate.scan, offset)
  }

  claim best.is_no_worse(old best) and (best == old best or @is_score_of(candidate, surface, best))
  claim if result is not none { @group_loses(candidate, surface, best, group) }

  // No more offsets are tried once that has cost more than a sweep.
  claim before Trial.mismatches(_, _, _, spent) { spent <= max(min_work_limit, trial.sweep_work()) }

  (columns, steps) = (@described.layout.columns, scattered(group.size))
  var work = 0, work_limit = min_work_limit
  for done, step in steps {
    invariant work_limit <= max(min_work_limit, trial.sweep_work())
    invariant best.is_no_worse(old best)
      and (best == old best or @is_score_of(candidate, surface, best))
    invariant every i in 0..done {
      @loses_at(candidate, surface, best, (group.first + steps[i]) % columns)
    }

    if work > work_limit {
      work_limit = trial.sweep_work()
      if work > work_limit { return none }
    }

    offset = (group.first + step) % columns
    roll = @roll(candidate.scan, offset)
    if trial.mismatches(offset, best.limit_for(candidate.rank, roll), edit work) is some(fewer) {
      best = Score { mismatches: fewer, scan_rank: candidate.rank, roll }
    }

    prove @loses_at(candidate, surface, best, offset)
  }

  proof pigeonhole_in_range(steps, step => step, 0, group.size)
  prove every step in 0..group.size {
    @loses_at(candidate, surface, best, (group.first + step) % columns)
  }

  prove every offset in 0..columns {
    if group.has(offset, columns) { @loses_at(candidate, surface, best, offset) }
  } by {
    prove (group.first + (offset - group.first).floor_mod(columns)) % columns == offset
  }

  work
}

// Returns a candidate's best score.
fn Search.sweep(self, candidate: Candidate, surface: Surface) -> Score {
  claim @is_score_of(candidate, surface, result) and @loses(candidate, surface, result)

  counts = @with_plane(candidate.scan, map => @sweep_plane(candidate.scan, map, surface))
  var best = Score {
    mismatches: counts[0],
    scan_rank: candidate.rank,
    roll: @roll(candidate.scan, 0),
  }

  for offset, mismatches in counts {
    invariant @is_score_of(candidate, surface, best)
    invariant every done in 0..offset { @loses_at(candidate, surface, best, done) }

    best = min(best, Score {
      mismatches,
      scan_rank: candidate.rank,
      roll: @roll(candidate.scan, offset),
    })
  }

  best
}

fn Search.sweep_plane(self, scan: Scan, map: Plane, surface: Surface) -> List<Int> {
  proved require fits.is_shown(map, @footprint, @turned(scan))
  claim result.size == @described.layout.columns
    and every offset in 0..result.size { result[offset] == @wrong_at(surface, scan, offset) }

  proof counts_plane(self, map, surface, scan)
  Trial.new(map, @mask.land, @top, surface).sweep()
}

// Whether the fits are just the starts in a scan order that leave no value offshore, each with its
// mismatches.
pub spec fn Search.are_inshore(self, starts: [Fit], scan: Scan) -> Bool {
  (every fit in starts {
    @may_have(fit.layout)
      and fit.layout.scan == scan
      and fit.mismatches == @wrong(fit.layout, :land)
      and fits.is_inshore(@footprint, fit.layout, @mask.land, @top)
  })
    and every layout: Layout {
      if @may_have(layout)
          and layout.scan == scan
          and fits.is_inshore(@footprint, layout, @mask.land, @top) {
        any fit in starts { fit.layout == layout }
      }
    }
}

// Returns the starts in this scan order that leave no value offshore, going east from the described
// one.
pub fn Search.inshore(self, scan: Scan) -> List<Fit> {
  claim @are_inshore(result, scan)

  @with_plane(scan, map => @inshore_starts(scan, map))
}

fn Search.inshore_starts(self, scan: Scan, map: Plane) -> List<Fit> {
  proved require fits.is_shown(map, @footprint, @turned(scan))
  claim @are_inshore(result, scan)

  turned = Layout { ..@described.layout, scan }
  near_land = @mask.land.widened(@top, turned.rows)
  (on_shore, on_land) =
    (Trial.new(map, near_land, 0, :land), Trial.new(map, @mask.land, @top, :land))

  // If every value is near land, the two maps differ only at the points that are left over.
  left_over = near_land.land_in_rows(0, near_land.rows) - @blocks.values(scan)
  proof fits.counts_points(near_land, 0, turned.rows)
  proof counts_plane(self, map, :land, scan)
  var starts = List<Fit>(), work = 0
  for roll in 0..turned.columns {
    invariant every fit in starts {
      @may_have(fit.layout)
        and fit.layout.scan == scan
        and fit.mismatches == @wrong(fit.layout, :land)
        and fits.is_inshore(@footprint, fit.layout, @mask.land, @top)
    }

    invariant every layout: Layout {
      if @may_have(layout)
          and layout.scan == scan
          and @roll_of(layout) < roll
          and fits.is_inshore(@footprint, layout, @mask.land, @top) {
        any fit in starts { fit.layout == layout }
      }
    }

    rolled = Layout { ..turned, first_column: (turned.first_column + roll) % turned.columns }
    offset = rolled.west_column()
    proof {
      fits.counts_plane(map, @footprint, turned, near_land, 0, :land, offset)
      fits.rolls_wrong(@footprint, turned, rolled, near_land, 0, :land, offset)
      fits.counts_cover(@footprint, turned, rolled, near_land, 0, offset)
      is_widened(@footprint, rolled, @mask.land, @top, near_land)
      counts_layout(self, :land, rolled)
    }

    prove every layout: Layout {
      if @may_have(layout) and layout.scan == scan and @roll_of(layout) == roll { layout == rolled }
    }

    if on_shore.mismatches(offset, left_over, edit work) is not none {
      starts.push(Fit { layout: rolled, mismatches: on_land.all_mismatches(offset) })
    }
  }

  starts
}

// Whether no more than an eighth of the values are at sea, given a fit to the land.
pub fn Search.is_mostly_on_land(self, fit: Fit) -> Bool {
  values = @blocks.values(fit.layout.scan)
  at_sea = (fit.mismatches + values - @land_points) / 2
  8 * at_sea <= values
}

// Returns how many points of land the field has too few values to cover, in this scan order.
pub fn Search.spare_land(self, scan: Scan) -> Size {
  claim every layout: Layout {
    if @may_have(layout) and layout.scan == scan {
      (@wrong(layout, :land) <= result) == fits.is_all_on_land(@footprint, layout, @mask.land, @top)
    }
  }

  spare = @land_points - @blocks.values(scan)
  prove every layout: Layout {
    if @may_have(layout) and layout.scan == scan {
      (@wrong(layout, :land) <= max(spare, 0))
        == fits.is_all_on_land(@footprint, layout, @mask.land, @top)
    }
  } by {
    fits.counts_cover(@footprint, @turned(scan), layout, @mask.land, @top, layout.west_column())
  }

  max(spare, 0)
}
