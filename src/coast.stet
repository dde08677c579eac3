// Tests a field's description against the coastlines.
//
// A footprint has a flag for each of a field's points, in the file's order, which is 1 where
// there's a value. It's laid on the mask in every scan order and at every roll. A mismatch is a
// point that then falls on the wrong side of a coast.
import parallel
import ./arrange
import ./bits
import ./layout { Layout, Scan, all_scans }
import ./overlap { Comparison }

// How well a footprint has to correlate with the land or the sea before its gaps count as coasts.
// Cloud or polar ice can resemble a turned map by chance. Less is asked of a field that's known to
// be about land, since a crop covers only part of it.
const min_correlation = 0.6
const min_land_product_correlation = 0.25

pub data Fit { layout: Layout, mismatches: Size }

pub data Contradiction { described: Fit, better: Fit }

pub type Verdict = agrees | no_coastline | contradicts(Contradiction)

// Where a field has its values.
type Surface = land | sea

// A footprint in one scan order, at every roll from the layout's first column.
data Trial { layout: Layout, comparison: Comparison }

// `land` is the mask, in the map's order. Each flag has to be 0 or 1.
pub fn judge(footprint: [u8], described: Layout, land: [u8], is_land_product: Bool) -> Verdict {
  require footprint.size == described.stored_size(), land.size == described.rows * described.columns

  if not (footprint.has(0) and footprint.has(1)) { return :no_coastline }
  if on_map(footprint, described) == land { return :agrees }

  // A tie goes to the scan that's nearest the description, which is itself the first.
  scans = all_scans.sorted_by(scan => (scan.mode() ^ described.scan.mode()).count_ones())
  trials = parallel.map(scans, scan => try_scan(footprint, Layout { ..described, scan }, land))

  on_land = correlation(on_map(footprint, best_fit(trials, :land).layout), land)
  at_sea = -correlation(on_map(footprint, best_fit(trials, :sea).layout), land)
  surface = surface_of(on_land, at_sea, is_land_product) else return :no_coastline
  decide(trials[0].fit(0, surface), best_fit(trials, surface), trials[0].comparison.crossings)
}

fn on_map(footprint: [u8], layout: Layout) -> List<u8> {
  arrange.to_map(footprint, layout, layout.whole_map())
}

fn try_scan(footprint: [u8], layout: Layout, land: [u8]) -> Trial {
  Trial { layout, comparison: overlap.compare(on_map(footprint, layout), land, layout.columns) }
}

fn Trial.fit(self, roll: Int, surface: Surface) -> Fit {
  against_land = @comparison.mismatches[roll]
  Fit {
    layout: Layout { ..@layout, first_column: (@layout.first_column + roll) % @layout.columns },
    mismatches: match surface {
      :land => against_land
      :sea => @layout.rows * @layout.columns - against_land
    },
  }
}

fn best_fit(trials: [Trial], surface: Surface) -> Fit {
  var best = trials[0].fit(0, surface)
  for trial in trials {
    for roll in 0..trial.layout.columns {
      fit = trial.fit(roll, surface)
      if fit.mismatches < best.mismatches { best = fit }
    }
  }

  best
}

// Pearson's correlation of two maps of flags, or 0 if either is the same everywhere.
simd fn correlation(first: [u8], second: [u8]) -> F64 {
  require first.size == second.size

  var both = 0
  for i, flag in first { both += flag & second[i] }

  points = F64(first.size)
  (first_ones, second_ones) = (F64(bits.count_flags(first)), F64(bits.count_flags(second)))
  spread = first_ones * (points - first_ones) * second_ones * (points - second_ones)
  if spread == 0.0 {
    0.0
  } else {
    (F64(both) * points - first_ones * second_ones) / spread.sqrt()
  }
}

// Takes a footprint's best correlation with each surface.
fn surface_of(on_land: F64, at_sea: F64, is_land_product: Bool) -> Surface? {
  // The oceans, turned over, look a little like the continents, so the sea is ruled out first.
  if at_sea > on_land {
    return if at_sea >= min_correlation { :sea } else { none }
  }

  needed = if is_land_product { min_land_product_correlation } else { min_correlation }
  if on_land >= needed { :land } else { none }
}

fn decide(described: Fit, best: Fit, crossings: Int) -> Verdict {
  // A field is only held back for an orientation that fits better, so never if it fits exactly.
  claim if result is :contradicts(found) {
    found.better == best and best.mismatches < described.mismatches
  }

  // A description that's off, however slightly, isn't accepted beside one that fits exactly.
  claim if best.mismatches == 0 and described.mismatches > 0 { result is :contradicts(_) }

  // Nor is one that fits better in another scan order.
  claim if best.mismatches < described.mismatches and best.layout.scan != described.layout.scan {
    result is :contradicts(_)
  }

  // A description that's one column out costs a mismatch wherever a row crosses a coast. A roll
  // that gains far less only shows that the field's maker drew the coasts a little differently.
  gain = described.mismatches - best.mismatches
  is_coastal_noise = is_one_column_apart(described.layout, best.layout)
    and best.mismatches > 0
    and gain <= crossings / 4
  if gain <= 0 or is_coastal_noise {
    :agrees
  } else {
    :contradicts(Contradiction { described, better: best })
  }
}

fn is_one_column_apart(first: Layout, second: Layout) -> Bool {
  distance = (first.first_column - second.first_column).abs()
  first.scan == second.scan and (distance == 1 or distance == first.columns - 1)
}
