// Finds the rows of the mask where a footprint fits best, in one scan order and at one start.
//
// The answer is that of counting every point at every move, but most are ruled out after a few
// rows.
import ./chart { Chart }
import ./fits { at_sea, offshore, wrong_points }
import ./flags { Flags }
import ./grid { Placement }
import ./layout { Index, Layout }
import ./plane { Plane, unrolled_flag }
import ./sums { area, total }
import ./trial { Surface, on_surface, scattered }

part proofs/moves

// How a footprint fits with its first row at `top`. The lowest is the best.
pub data Score { offshore: Int, at_sea: Int, wrong: Int, top: Index }

pub Score is Ordered

// Whether a score has the true counts of a move within the chart's rows.
spec fn Score.is_of(self, footprint: Flags, layout: Layout, land: Chart) -> Bool {
  @top + layout.rows <= land.rows
    and @offshore == offshore(footprint, layout, land, @top)
    and @at_sea == at_sea(footprint, layout, land, @top)
    and @wrong == wrong_points(footprint, layout, land, @top, :land)
}

spec fn Score.is_no_worse(self, other: Score) -> Bool {
  @offshore < other.offshore
    or (@offshore == other.offshore
      and (@at_sea < other.at_sea
        or (@at_sea == other.at_sea
          and (@wrong < other.wrong or (@wrong == other.wrong and @top <= other.top)))))
}

spec fn Score.is_best(self, footprint: Flags, layout: Layout, land: Chart) -> Bool {
  @is_of(footprint, layout, land) and every other: Score {
    if other.is_of(footprint, layout, land) { @is_no_worse(other) }
  }
}

// Returns the northernmost rows where the footprint has values on just the land.
pub fn exact_match(footprint: Flags, layout: Layout, land: Chart) -> Score? {
  require layout.columns == land.columns, layout.rows <= land.rows

  claim if result is some(found) {
    found.is_of(footprint, layout, land) and found.at_sea == 0 and found.wrong == 0
  }

  claim every top in 0..=land.rows - layout.rows {
    if wrong_points(footprint, layout, land, top, :land) == 0 {
      result is some(found) and found.top <= top
    }
  }

  strip = Strip.of(footprint, layout)
  values = strip.values.sum()
  for top in 0..land.rows - layout.rows + 1 {
    proof counts_wrong(strip, land, top)
    proof counts_agree(footprint, layout, land, top)
    if land.land_in_rows(top, layout.rows) == values and strip.misses(land, top, 0) is not none {
      return Score { offshore: 0, at_sea: 0, wrong: 0, top }
    }
  }

  none
}

// Returns the best move, if it has fewer values at sea than the unmoved footprint, and under an
// eighth as many offshore.
pub fn clear_gain(footprint: Flags, unmoved: Placement, land: Chart) -> Score? {
  require unmoved.layout.columns == land.columns, unmoved.top + unmoved.layout.rows <= land.rows
  spec layout = unmoved.layout

  claim if result is some(best) { best.is_best(footprint, layout, land) }
  claim every best: Score {
    if best.is_best(footprint, layout, land) {
      (result == best)
        == (best.at_sea < at_sea(footprint, layout, land, unmoved.top)
          and 8 * best.offshore < offshore(footprint, layout, land, unmoved.top))
    }
  }

  // A footprint with no value offshore is never moved.
  claim if fits.is_inshore(footprint, layout, land, unmoved.top) { result is none }

  strip = Strip.of(footprint, unmoved.layout)
  were_at_sea = strip.all_misses(land, unmoved.top)
  prove every top in 0..=land.rows - layout.rows {
    are_consistent(footprint, layout, land, top)
  } by {
    counts_agree(footprint, layout, land, top)
  }

  if were_at_sea == 0 { return none }

  near_land = land.widened(0, land.rows)
  prove every top in 0..=land.rows - layout.rows {
    at_sea(footprint, layout, near_land, top) == offshore(footprint, layout, land, top)
  } by {
    counts_offshore(footprint, layout, land, near_land, top)
  }

  were_offshore = strip.all_misses(near_land, unmoved.top)
  if were_offshore == 0 { return none }
  best = try strip.best(land, near_land, (were_offshore - 1) / 8)
  if best.at_sea < were_at_sea { best } else { none }
}

pub fn values_at_sea(footprint: Flags, placement: Placement, land: Chart) -> Int {
  claim result == at_sea(footprint, placement.layout, land, placement.top)

  Strip.of(footprint, placement.layout).all_misses(land, placement.top)
}

// A footprint's rows, ready to be laid on any of a chart's.
type Strip {
  footprint: read Flags,
  layout: Layout,
  map: Plane,
  values: List<Int>,  // In each row.
  order: List<Int>,   // The rows, scattered so that the first few are a fair sample.
}
  claim fits.is_shown(@map, @footprint, @layout)
  claim @values.size == @map.rows
    and every row in 0..@map.rows { @values[row] == trial.values_in(@map, row) }
  claim @order.size == @map.rows
    and @order.all_distinct(row => row)
    and every row in @order { 0 <= row < @map.rows }

simd fn Strip.of(footprint: read Flags, layout: Layout) -> Strip {
  claim identical(result.footprint, footprint) and result.layout == layout

  map = Plane.of(footprint, layout)
  values = List.filled_by(map.rows, row => trial.count_values(map, row))
  Strip { footprint, layout, values, order: scattered(map.rows), map }
}

// Returns how many values miss the land, or none as soon as that's over `limit`.
simd fn Strip.misses(self, land: Chart, top: Index, limit: Int) -> Int? {
  require @layout.columns == land.columns
  claim match result {
    some(count) => count == at_sea(@footprint, @layout, land, top) and count <= limit
    none => at_sea(@footprint, @layout, land, top) > limit
  }

  offset = @layout.west_column()
  proof counts_rows(self, land, top)
  var misses = 0
  for done, row in @order {
    invariant misses == @missed(@order[..done], land, top)

    if misses > limit {
      // The rows that are left can only add to it.
      prove @missed(@order[done..], land, top) >= 0
      break
    }

    if @values[row] == 0 { continue }
    flags = @map.row(row)
    misses += @values[row] - land.overlap(top + row, flags, offset)
    proof trial.counts_overlap(@map, land, top, row, offset, flags)
    proof trial.shares_values(@map, land, top, row, offset)
  }

  if misses <= limit { misses } else { none }
}

fn Strip.all_misses(self, land: Chart, top: Index) -> Int {
  claim result == at_sea(@footprint, @layout, land, top)

  @misses(land, top, Int.max_value()) else panic("there's no limit")
}

// Returns the best move, unless it has more than so many values offshore.
fn Strip.best(self, land: Chart, near_land: Chart, most_offshore: Int) -> Score? {
  require @layout.columns == land.columns, @layout.rows <= land.rows
  require near_land.columns == land.columns, near_land.rows == land.rows
  proved require every top in 0..=land.rows - @layout.rows {
    at_sea(@footprint, @layout, near_land, top) == offshore(@footprint, @layout, land, top)
  }

  claim if result is some(found) {
    found.is_of(@footprint, @layout, land) and found.offshore <= most_offshore
  }

  claim every other: Score {
    if other.is_of(@footprint, @layout, land) { is_ruled_out(other, result, most_offshore) }
  }

  (rows, values) = (@layout.rows, @values.sum())
  var best: Score? = none

  // In this order, a move that's near the best soon rules out most others.
  tops = scattered(land.rows - rows + 1)
  for done, top in tops {
    // The best so far is a true move, and none that has been tried beats it.
    invariant if best is some(found) {
      found.is_of(@footprint, @layout, land) and found.offshore <= most_offshore
    }

    invariant every other: Score {
      if other.is_of(@footprint, @layout, land) and tops[..done].has(other.top) {
        is_ruled_out(other, best, most_offshore)
      }
    }

    proof counts_wrong(self, land, top)
    proof counts_wrong(self, near_land, top)

    // A field that covers the sea too has more values than there's room for near land.
    limit = best?.offshore else most_offshore
    if values - near_land.land_in_rows(top, rows) > limit { continue }

    beyond_shore = @misses(near_land, top, limit) else continue
    most_at_sea = if best is some(tie) and tie.offshore == beyond_shore {
      tie.at_sea
    } else {
      values
    }

    in_sea = @misses(land, top, most_at_sea) else continue
    bare_land = land.land_in_rows(top, rows) - (values - in_sea)
    score = Score { offshore: beyond_shore, at_sea: in_sea, wrong: in_sea + bare_land, top }
    best = min(best else score, score)
  }

  proof pigeonhole_in_range(tops, top => top, 0, tops.size)
  best
}
