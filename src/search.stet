// Finds the orientation in which a footprint fits a surface best.
//
// The answer is that of counting the mismatches in every scan order and at every start. But most
// are ruled out by their blocks, and most of the rest after a few rows.
import parallel
import ./blocks { Group, ValueBlocks }
import ./flags { Flags }
import ./grid { Placement }
import ./layout { Index, Layout, Scan, all_scans }
import ./mask { Mask }
import ./plane { Plane }
import ./trial { Surface, Trial, scattered }

pub data Fit { layout: Layout, mismatches: Size }

// A fit, and how well the footprint then correlates with the surface.
pub data Match { fit: Fit, correlation: F64 }

pub type Search {
  footprint: read Flags,
  mask: read Mask,
  top: Index,
  described: Fit,  // Its mismatches are with the land.
  as_described: Plane,
  blocks: ValueBlocks,
  land_points: Int,
}
  claim identical(@blocks.footprint, @footprint) and @blocks.stored_as == @described.layout
  claim @described.layout.columns == @mask.land.columns
    and @top + @described.layout.rows <= @mask.land.rows

// Returns none if the footprint matches the land exactly as it's described.
pub fn Search.new(footprint: read Flags, placement: Placement, mask: read Mask) -> Search? {
  Placement { top, layout } = placement
  as_described = Plane.of(footprint, layout)
  mismatches = Trial.new(as_described, mask.land, top, :land).all_mismatches(layout.west_column())
  if mismatches == 0 { return none }
  Search {
    footprint,
    mask,
    top,
    described: Fit { layout, mismatches },
    as_described,
    blocks: ValueBlocks.of(footprint, layout),
    land_points: mask.land.land[top..top + layout.rows].sum(count => Int(count)),
  }
}

fn Search.points(self) -> Int { @described.layout.rows * @described.layout.columns }

pub fn Search.described_fit(self, surface: Surface) -> Fit {
  Fit { ..@described, mismatches: surface.share(@described.mismatches, @points()) }
}

// Pearson's correlation of the footprint with the surface, or 0 if either is the same everywhere.
fn Search.correlation(self, surface: Surface, values: Int, on_surface: Int) -> F64 {
  (points, ones, land) = (F64(@points()), F64(values), F64(@land_points))
  spread = ones * (points - ones) * land * (points - land)
  if spread == 0.0 { return 0.0 }
  with_land = (F64(surface.share(on_surface, values)) * points - ones * land) / spread.sqrt()
  if surface is :land { with_land } else { -with_land }
}

fn Search.mismatches(self, surface: Surface, values: Int, on_surface: Int) -> Int {
  values + surface.share(@land_points, @points()) - 2 * on_surface
}

// Returns the most mismatches that so many values can have and still correlate so well, if any can.
fn Search.most_mismatches(self, surface: Surface, values: Int, min_correlation: F64) -> Int? {
  room = min(values, surface.share(@land_points, @points()))
  var low = 0, high = room + 1
  while low < high {
    middle = (low + high) / 2
    if @correlation(surface, values, middle) >= min_correlation {
      high = middle
    } else {
      low = middle + 1
    }
  }

  if low <= room { @mismatches(surface, values, low) } else { none }
}

// The lowest wins. A tie goes to the scan that's nearest the description, and then to the first
// start going east from the described one.
data Score { mismatches: Int, scan_rank: Int, roll: Int }

Score is Ordered

// Returns the most mismatches with which an orientation would beat this score.
fn Score.limit_for(self, scan_rank: Int, roll: Int) -> Int {
  @mismatches - Int((scan_rank, roll) >= (@scan_rank, @roll))
}

// A scan order, with the groups of offsets that could win, most promising first.
data Candidate { scan: Scan, rank: Int, values: Int, groups: List<Group> }

// Returns the best fit. If that correlates by less than `min_correlation`, it may return none.
pub fn Search.best(self, surface: Surface, min_correlation: F64) -> Match? {
  described = @described.layout
  scans = all_scans.sorted_by(scan => (scan.mode() ^ described.scan.mode()).count_ones())
  values = scans.map(scan => @blocks.values(scan))
  limit = try values.filter_map(count => @most_mismatches(surface, count, min_correlation)).max()
  var best = Score {
    mismatches: min(@described_fit(surface).mismatches, limit + 1),
    scan_rank: 0,
    roll: 0,
  }

  reach = @mask.reach(@top, described.rows, surface)
  candidates = List.filled_by(scans.size, rank => {
    groups = @blocks.groups(scans[rank], reach).sorted_by(group => -group.most)
    Candidate { scan: scans[rank], rank, values: values[rank], groups }
  })

  var to_sweep = List<Candidate>()
  for candidate in candidates.sorted_by(candidate => -candidate.groups[0].most) {
    if @hopeful_groups(candidate, surface, best) == 0 { continue }
    is_settled = @with_plane(candidate.scan, map => @improve(candidate, map, surface, edit best))
    if not is_settled { to_sweep.push(candidate) }
  }

  // The likeliest goes first, since it may rule out the rest. Those go to any cores that are idle.
  if to_sweep.first() is some(likeliest) {
    best = min(best, @sweep(likeliest, surface))
    rest = to_sweep[1..].filter(candidate => @hopeful_groups(candidate, surface, best) > 0)
    for score in parallel.map(rest, candidate => @sweep(candidate, surface)) {
      best = min(best, score)
    }
  }

  Score { mismatches, scan_rank, roll } = best
  if mismatches > limit { return none }
  first_column = (described.first_column + roll) % described.columns
  on_surface = (@mismatches(surface, values[scan_rank], 0) - mismatches) / 2
  Match {
    fit: Fit { layout: Layout { ..described, scan: scans[scan_rank], first_column }, mismatches },
    correlation: @correlation(surface, values[scan_rank], on_surface),
  }
}

fn Search.with_plane<T: Owned>(self, scan: Scan, use: fn(Plane) -> T) -> T {
  if scan == @described.layout.scan {
    use(@as_described)
  } else {
    use(Plane.of(@footprint, Layout { ..@described.layout, scan }))
  }
}

// Returns how many of a candidate's groups might still beat the best.
fn Search.hopeful_groups(self, candidate: Candidate, surface: Surface, best: Score) -> Int {
  candidate.groups.partition_point(group => {
    @mismatches(surface, candidate.values, group.most) <= best.limit_for(candidate.rank, 0)
  })
}

// Returns how far east of the described start a scan's is, if its west end is at this offset.
fn Search.roll(self, scan: Scan, offset: Int) -> Int {
  (offset - Layout { ..@described.layout, scan }.west_column()).floor_mod(@described.layout.columns)
}

// Tries a candidate's offsets one by one. Returns false if it gave up, since a footprint that fits
// nowhere well can't be ruled out early, and is quicker to sweep.
fn Search.improve(
  self,
  candidate: Candidate,
  map: Plane,
  surface: Surface,
  edit best: Score,
) -> Bool {
  trial = Trial.new(map, @mask.land, @top, surface)
  var sweep_work: Int? = none
  for done, group in candidate.groups {
    var work = 0
    for step in scattered(group.size) {
      offset = (group.first + step) % map.columns
      roll = @roll(candidate.scan, offset)
      if trial.mismatches(offset, best.limit_for(candidate.rank, roll), edit work) is some(fewer) {
        best = Score { mismatches: fewer, scan_rank: candidate.rank, roll }
      }
    }

    groups_left = @hopeful_groups(candidate, surface, best) - done - 1
    if groups_left <= 0 { break }
    cost = sweep_work else trial.sweep_work()
    sweep_work = cost
    if work > cost / groups_left { return false }
  }

  true
}

// Returns a candidate's best score.
fn Search.sweep(self, candidate: Candidate, surface: Surface) -> Score {
  counts = @with_plane(candidate.scan, map => Trial.new(map, @mask.land, @top, surface).sweep())
  List
      .filled_by(counts.size, offset => {
        Score {
          mismatches: counts[offset],
          scan_rank: candidate.rank,
          roll: @roll(candidate.scan, offset),
        }
      })
      .min()
    else panic("there's an offset")
}

// Returns the starts in this scan order that leave no value offshore, going east from the described
// one.
pub fn Search.inshore(self, scan: Scan) -> List<Fit> {
  @with_plane(scan, map => @inshore_starts(scan, map))
}

fn Search.inshore_starts(self, scan: Scan, map: Plane) -> List<Fit> {
  turned = Layout { ..@described.layout, scan }
  near_land = @mask.land.widened(@top, turned.rows)
  (on_shore, on_land) =
    (Trial.new(map, near_land, 0, :land), Trial.new(map, @mask.land, @top, :land))

  // If every value is near land, the two maps differ only at the points that are left over.
  left_over = near_land.land.sum(count => Int(count)) - @blocks.values(scan)
  var fits = List<Fit>(), work = 0
  for roll in 0..turned.columns {
    rolled = Layout { ..turned, first_column: (turned.first_column + roll) % turned.columns }
    if on_shore.mismatches(rolled.west_column(), left_over, edit work) is not none {
      fits.push(Fit { layout: rolled, mismatches: on_land.all_mismatches(rolled.west_column()) })
    }
  }

  fits
}

// Returns how many points of land the field has too few values to cover, in this scan order.
pub fn Search.spare_land(self, scan: Scan) -> Size { max(@land_points - @blocks.values(scan), 0) }
