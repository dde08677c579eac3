// Why no orientation that the search skips could have won.
part of search

// A scan's mismatches if its west end is at this offset.
spec fn Search.wrong_at(self, surface: Surface, scan: Scan, offset: Int) -> Int {
  opaque

  fits.wrong_at(@footprint, @turned(scan), @mask.land, @top, surface, offset)
}

spec fn Search.room(self, surface: Surface) -> Int {
  if surface is :land {
    @land_points
  } else {
    @described.layout.rows * @described.layout.columns - @land_points
  }
}

proof fn counts_offset(search: Search, surface: Surface, scan: Scan, offset: Int) {
  require 0 <= offset < search.described.layout.columns

  spec values = fits.values(search.footprint, search.turned(scan))
  spec placed = search.placed(surface, scan, offset)
  claim search.wrong_at(surface, scan, offset) == values + search.room(surface) - 2 * placed
  claim 0 <= placed <= min(values, search.room(surface)) and values <= search.points()

  fits.counts_points(search.mask.land, search.top, search.described.layout.rows)
  fits.counts_wrong(
    search.footprint,
    search.turned(scan),
    search.mask.land,
    search.top,
    surface,
    offset,
  )
}

// The mismatches with the sea are the points that match the land.
proof fn counts_sea(search: Search, layout: Layout) {
  require search.may_have(layout)
  claim search.wrong(layout, :sea) == search.points() - search.wrong(layout, :land)
  claim 0 <= search.wrong(layout, :land) <= search.points()

  counts_layout(search, :land, layout)
  counts_layout(search, :sea, layout)
  counts_offset(search, :land, layout.scan, layout.west_column())
  counts_offset(search, :sea, layout.scan, layout.west_column())
  fits.shares_values(
    search.footprint,
    search.turned(layout.scan),
    search.mask.land,
    search.top,
    layout.west_column(),
  )
}

proof fn counts_layout(search: Search, surface: Surface, layout: Layout) {
  require search.may_have(layout)

  spec offset = layout.west_column()
  claim search.wrong(layout, surface) == search.wrong_at(surface, layout.scan, offset)
  claim search.roll_to(layout.scan, offset) == search.roll_of(layout)

  fits.rolls_wrong(
    search.footprint,
    search.turned(layout.scan),
    layout,
    search.mask.land,
    search.top,
    surface,
    offset,
  )
}

proof fn counts_plane(search: Search, map: Plane, surface: Surface, scan: Scan) {
  require fits.is_shown(map, search.footprint, search.turned(scan))
  claim every offset in 0..map.columns {
    trial.mismatches_at(map, search.mask.land, search.top, surface, offset)
      == search.wrong_at(surface, scan, offset)
  }

  prove every offset in 0..map.columns {
    trial.mismatches_at(map, search.mask.land, search.top, surface, offset)
      == search.wrong_at(surface, scan, offset)
  } by {
    fits.counts_plane(
      map,
      search.footprint,
      search.turned(scan),
      search.mask.land,
      search.top,
      surface,
      offset,
    )
  }
}

// Correlations.

proof fn spread_is_clear(points: Int, ones: Int, land: Int) {
  require 0 <= ones <= points < 1 << 32, 0 <= land <= points

  spec (p, o, l) = (F64(points), F64(ones), F64(land))
  spec spread = o * (p - o) * l * (p - l)
  claim spread == 0.0 or 0.5 <= spread <= 1e40

  if ones == 0 or ones == points or land == 0 or land == points {
    prove o == 0.0 or p - o == 0.0 or l == 0.0 or p - l == 0.0
  } else {
    prove 0.99 <= p - o <= 5e9
    prove 0.99 <= p - l <= 5e9
  }
}

proof fn rounding_keeps_order(a: F64, b: F64, c: F64, d: F64, e: F64) {
  require 0.0 <= a <= b <= 1e10, 0.0 <= c <= 1e10, 0.0 <= d <= 1e20, 0.5 <= e <= 1e21
  claim (a * c - d) / e <= (b * c - d) / e
}

proof fn with_land_rises(points: Int, values: Int, land: Int, fewer: Int, more: Int) {
  require 0 <= fewer <= more <= values <= points < 1 << 32, 0 <= land <= points
  claim with_land(points, values, land, fewer) <= with_land(points, values, land, more)

  spec (p, o, l) = (F64(points), F64(values), F64(land))
  spec spread = o * (p - o) * l * (p - l)
  spread_is_clear(points, values, land)
  if spread != 0.0 {
    rounding_keeps_order(F64(fewer), F64(more), p, o * l, spread.sqrt())
  }
}

// Even with rounding, more values on a surface never correlate less with it.
proof fn correlation_rises(search: Search, surface: Surface, values: Int, fewer: Int, more: Int) {
  require 0 <= fewer <= more <= values <= search.points()
  claim search.correlation(surface, values, fewer) <= search.correlation(surface, values, more)

  if surface is :land {
    with_land_rises(search.points(), values, search.land_points, fewer, more)
  } else {
    with_land_rises(search.points(), values, search.land_points, values - more, values - fewer)
  }
}

// Scores.

spec fn Search.roll_to(self, scan: Scan, offset: Int) -> Int {
  opaque

  (offset - @turned(scan).west_column()).floor_mod(@described.layout.columns)
}

spec fn Search.offset_of(self, scan: Scan, roll: Int) -> Int {
  (@turned(scan).west_column() + roll).floor_mod(@described.layout.columns)
}

spec fn Score.is_at_most(self, mismatches: Int, scan_rank: Int, roll: Int) -> Bool {
  @mismatches < mismatches
    or (@mismatches == mismatches
      and (@scan_rank < scan_rank or (@scan_rank == scan_rank and @roll <= roll)))
}

spec fn Score.is_no_worse(self, other: Score) -> Bool {
  @is_at_most(other.mismatches, other.scan_rank, other.roll)
}

// Whether a candidate doesn't beat a score at one offset.
spec fn Search.loses_at(
  self,
  candidate: Candidate,
  surface: Surface,
  best: Score,
  offset: Int,
) -> Bool {
  best.is_at_most(
    @wrong_at(surface, candidate.scan, offset),
    candidate.rank,
    @roll_to(candidate.scan, offset),
  )
}

spec fn Search.loses(self, candidate: Candidate, surface: Surface, best: Score) -> Bool {
  opaque

  every offset in 0..@described.layout.columns { @loses_at(candidate, surface, best, offset) }
}

proof fn still_loses(
  search: Search,
  candidate: Candidate,
  surface: Surface,
  was: Score,
  best: Score,
) {
  require best.is_no_worse(was)
  claim if search.loses(candidate, surface, was) { search.loses(candidate, surface, best) }
}

// Whether a score is that of one of a candidate's starts.
spec fn Search.is_score_of(self, candidate: Candidate, surface: Surface, score: Score) -> Bool {
  score.scan_rank == candidate.rank
    and 0 <= score.roll < @described.layout.columns
    and score.mismatches
      == @wrong_at(surface, candidate.scan, @offset_of(candidate.scan, score.roll))
}

spec fn Search.is_candidate(self, candidate: Candidate, surface: Surface) -> Bool {
  opaque

  groups = candidate.groups
  candidate.values == fits.values(@footprint, @turned(candidate.scan))
    and (every j in 0..groups.size {
      every i in 0..j { groups[i].most >= groups[j].most }
    })
    and every offset in 0..@described.layout.columns {
      any group in groups {
        group.has(offset, @described.layout.columns)
          and @placed(surface, candidate.scan, offset) <= group.most
      }
    }
}

// Whether none of a group's offsets beats a score.
spec fn Search.group_loses(
  self,
  candidate: Candidate,
  surface: Surface,
  best: Score,
  group: Group,
) -> Bool {
  every offset in 0..@described.layout.columns {
    if group.has(offset, @described.layout.columns) { @loses_at(candidate, surface, best, offset) }
  }
}

// Whether a group's bound keeps it from beating a score.
spec fn Search.is_hopeless(
  self,
  candidate: Candidate,
  surface: Surface,
  best: Score,
  group: Group,
) -> Bool {
  best.is_at_most(candidate.values + @room(surface) - 2 * group.most, candidate.rank, 0)
}

proof fn loses_by_groups(search: Search, candidate: Candidate, surface: Surface, best: Score) {
  require search.is_candidate(candidate, surface)
  require every group in candidate.groups {
    search.group_loses(candidate, surface, best, group)
      or search.is_hopeless(candidate, surface, best, group)
  }

  claim search.loses(candidate, surface, best)

  unfold search.is_candidate(candidate, surface)
  prove every offset in 0..search.described.layout.columns {
    search.loses_at(candidate, surface, best, offset)
  } by {
    counts_offset(search, surface, candidate.scan, offset)
  }
}

// The candidates are those of these scans.
spec fn Search.are_candidates(
  self,
  candidates: [Candidate],
  scans: [Scan],
  surface: Surface,
) -> Bool {
  every candidate in candidates {
    scans.get(candidate.rank) == candidate.scan and @is_candidate(candidate, surface)
  }
}

spec fn Search.is_score(self, scans: [Scan], surface: Surface, score: Score) -> Bool {
  scans.get(score.scan_rank) is some(scan)
    and 0 <= score.roll < @described.layout.columns
    and score.mismatches == @wrong_at(surface, scan, @offset_of(scan, score.roll))
}

// Whether no orientation in these scans beats a score.
spec fn Search.wins(self, scans: [Scan], surface: Surface, best: Score) -> Bool {
  every rank in 0..scans.size {
    every offset in 0..@described.layout.columns {
      best.is_at_most(@wrong_at(surface, scans[rank], offset), rank, @roll_to(scans[rank], offset))
    }
  }
}

proof fn beats_layout(
  search: Search,
  scans: [Scan],
  surface: Surface,
  best: Score,
  layout: Layout,
) {
  require search.may_have(layout),
    search.wins(scans, surface, best),
    are_nearest_first(scans, search.described.layout.scan)
  claim best.mismatches <= search.wrong(layout, surface)
  claim if best.mismatches == search.wrong(layout, surface)
      and scans.get(best.scan_rank) is some(scan) {
    changes(scan, search.described.layout.scan)
        <= changes(layout.scan, search.described.layout.scan)
      and (scan != layout.scan or best.roll <= search.roll_of(layout))
  }

  counts_layout(search, surface, layout)
  prove scans.has(layout.scan)
}

proof fn is_near_one(all: F64, ones: F64) {
  require 1.0 <= ones <= 5e9, all <= 5e9, 0.99 <= all - ones, 1.0 <= all

  spec spread = ones * (all - ones) * ones * (all - ones)
  claim spread > 0.0 and (ones * all - ones * ones) / spread.sqrt() >= 0.9

  prove ones * all - ones * ones >= 0.99 * (ones * (all - ones))
  prove 0.5 <= spread <= 1.01 * (ones * (all - ones)) * (ones * (all - ones))
}

proof fn is_near_minus_one(all: F64, ones: F64, zeros: F64) {
  require 1.0 <= ones <= 5e9, 1.0 <= zeros <= 5e9, all - ones == zeros, all - zeros == ones

  spec spread = zeros * (all - zeros) * ones * (all - ones)
  claim spread > 0.0 and -((0.0 * all - zeros * ones) / spread.sqrt()) >= 0.9
}

proof fn exact_is_near_one(points: Int, land: Int) {
  require 0 < land < points < 1 << 32
  claim with_land(points, land, land, land) >= exact_correlation
  claim -with_land(points, points - land, land, 0) >= exact_correlation

  is_near_one(F64(points), F64(land))
  is_near_minus_one(F64(points), F64(land), F64(points - land))
}

// A footprint that matches a surface exactly correlates well with it, even with rounding.
pub proof fn exact_fits_well(search: Search, layout: Layout, surface: Surface, least: F64) {
  require search.may_have(layout), least <= exact_correlation
  claim if search.wrong(layout, surface) == 0
      and fits.has_coast(search.mask.land, search.top, layout.rows) {
    search.fits_well(layout, surface, least)
  }

  counts_layout(search, surface, layout)
  counts_offset(search, surface, layout.scan, layout.west_column())
  if 0 < search.land_points < search.points() {
    exact_is_near_one(search.points(), search.land_points)
  }
}

proof fn is_widened(footprint: Flags, layout: Layout, land: Chart, top: Int, near_land: Chart) {
  require every row in 0..layout.rows {
    every column in 0..layout.columns {
      near_land.is_land(row, column) == land.is_near_land(top + row, column)
    }
  }

  claim fits.is_all_on_land(footprint, layout, near_land, 0)
    == fits.is_inshore(footprint, layout, land, top)
}
