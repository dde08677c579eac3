// Tests a field's description against the coastlines.
//
// A footprint has a flag for each of a field's points, in the file's order, which is 1 where
// there's a value. It's laid on the mask in every scan order and at every roll. A mismatch is a
// point that then falls on the wrong side of a coast.
//
// Many fields have values one point beyond the mask's coast. If such a field covers only part of
// the land, sliding it inland mends mismatches, so their count alone can't settle where it starts.
// A value is offshore if there's no land at its point or at any of the eight around it.
import parallel
import ./arrange
import ./bits
import ./grid { Placement }
import ./layout { Layout, Scan, all_scans }
import ./mask { Mask }
import ./overlap { Comparison }

// How well a footprint has to correlate with the land or the sea before its gaps count as coasts.
// Cloud or polar ice can resemble a turned map by chance. Less is asked of a field that's known to
// be about land, since a crop covers only part of it.
const min_correlation = 0.6
const min_land_product_correlation = 0.25

pub data Fit { layout: Layout, mismatches: Size }

pub data Contradiction { described: Fit, better: Fit }

pub type Verdict = agrees | no_coastline | contradicts(Contradiction)

// Where a field has its values.
pub type Surface = land | sea

// A footprint in one scan order, at every roll from the layout's first column.
data Trial { layout: Layout, comparison: Comparison }

// How a field on land meets the shore, in the scan order that fits best.
pub data Shore {
  // The starts that leave no value offshore, going east from the described one.
  inshore: List<Fit> = [],
  // How many points of land the field has too few values to cover. A start has no more mismatches
  // than this just when it puts every value on land.
  spare_land: Size = 0,
}

// Each flag has to be 0 or 1.
pub fn judge(footprint: [u8], placement: Placement, mask: Mask, is_land_product: Bool) -> Verdict {
  require footprint.size == placement.layout.stored_size()
  require placement.layout.columns == mask.lattice.columns
  require placement.top + placement.layout.rows <= mask.lattice.rows

  described = placement.layout
  land = mask.land_in_rows(placement.top, described.rows)
  if not (footprint.has(0) and footprint.has(1)) { return :no_coastline }
  if on_map(footprint, described) == land { return :agrees }

  // A tie goes to the scan that's nearest the description, which is itself the first.
  scans = all_scans.sorted_by(scan => (scan.mode() ^ described.scan.mode()).count_ones())
  trials = parallel.map(scans, scan => try_scan(footprint, Layout { ..described, scan }, land))

  on_land = correlation(on_map(footprint, best_fit(trials, :land).layout), land)
  at_sea = -correlation(on_map(footprint, best_fit(trials, :sea).layout), land)
  surface = surface_of(on_land, at_sea, is_land_product) else return :no_coastline
  (as_described, best) = (trials[0].fit(0, surface), best_fit(trials, surface))

  // The shore takes time to survey, and can't change an exact fit or a description that fits best.
  shore = if surface is :land and 0 < best.mismatches < as_described.mismatches {
    trial = trials.first_where(trial => trial.layout.scan == best.layout.scan)
      else panic("the best fit is from a trial")
    survey(footprint, trial, land, mask.near_land_in_rows(placement.top, described.rows))
  } else {
    Shore {}
  }

  decide(as_described, best, trials[0].comparison.crossings, shore)
}

fn on_map(footprint: [u8], layout: Layout) -> List<u8> {
  arrange.to_map(footprint, layout, layout.whole_map())
}

fn try_scan(footprint: [u8], layout: Layout, land: [u8]) -> Trial {
  Trial { layout, comparison: overlap.compare(on_map(footprint, layout), land, layout.columns) }
}

fn Trial.fit(self, roll: Int, surface: Surface) -> Fit {
  against_land = @comparison.mismatches[roll]
  Fit {
    layout: Layout { ..@layout, first_column: (@layout.first_column + roll) % @layout.columns },
    mismatches: match surface {
      :land => against_land
      :sea => @layout.rows * @layout.columns - against_land
    },
  }
}

fn best_fit(trials: [Trial], surface: Surface) -> Fit {
  var best = trials[0].fit(0, surface)
  for trial in trials {
    for roll in 0..trial.layout.columns {
      fit = trial.fit(roll, surface)
      if fit.mismatches < best.mismatches { best = fit }
    }
  }

  best
}

fn survey(footprint: [u8], trial: Trial, land: [u8], near_land: [u8]) -> Shore {
  map = on_map(footprint, trial.layout)
  values = bits.count_flags(map)

  // If every value is near land, the two maps differ only at the points that are left over.
  left_over = bits.count_flags(near_land) - values
  var inshore = List<Fit>()
  for roll, mismatches in overlap.compare(map, near_land, trial.layout.columns).mismatches {
    if mismatches == left_over { inshore.push(trial.fit(roll, :land)) }
  }

  Shore { inshore, spare_land: max(bits.count_flags(land) - values, 0) }
}

// Pearson's correlation of two maps of flags, or 0 if either is the same everywhere.
simd fn correlation(first: [u8], second: [u8]) -> F64 {
  require first.size == second.size

  var both = 0
  for i, flag in first { both += flag & second[i] }

  points = F64(first.size)
  (first_ones, second_ones) = (F64(bits.count_flags(first)), F64(bits.count_flags(second)))
  spread = first_ones * (points - first_ones) * second_ones * (points - second_ones)
  if spread == 0.0 {
    0.0
  } else {
    (F64(both) * points - first_ones * second_ones) / spread.sqrt()
  }
}

// Takes a footprint's best correlation with each surface.
pub fn surface_of(on_land: F64, at_sea: F64, is_land_product: Bool) -> Surface? {
  // The oceans, turned over, look a little like the continents, so the sea is ruled out first.
  if at_sea > on_land {
    return if at_sea >= min_correlation { :sea } else { none }
  }

  needed = if is_land_product { min_land_product_correlation } else { min_correlation }
  if on_land >= needed { :land } else { none }
}

pub fn decide(described: Fit, best: Fit, crossings: Int, shore: Shore) -> Verdict {
  // A field is only held back for an orientation that fits better, so never if it fits exactly.
  claim if result is :contradicts(found) {
    found.described == described
      and found.better.mismatches < described.mismatches
      and best.mismatches < described.mismatches
      and found.better.layout.scan == best.layout.scan
  }

  // Of the starts that fit better and leave no value offshore, the best is named. If there's none,
  // or the best of all has every value on land, that one is.
  spec improvements = shore.inshore.filter(fit => {
    fit.layout.scan == best.layout.scan and fit.mismatches < described.mismatches
  })

  claim if result is :contradicts(found) {
    if improvements.is_empty() or best.mismatches <= shore.spare_land {
      found.better == best
    } else {
      improvements.has(found.better)
        and every fit in improvements { found.better.mismatches <= fit.mismatches }
    }
  }

  // A description that's off, however slightly, isn't accepted beside one that fits exactly.
  claim if best.mismatches == 0 and described.mismatches > 0 { result is :contradicts(_) }

  // Nor is one that fits better in another scan order.
  claim if best.mismatches < described.mismatches and best.layout.scan != described.layout.scan {
    result is :contradicts(_)
  }

  // A description that leaves no value offshore stands, unless another start has all on land.
  claim if described.layout.scan == best.layout.scan
      and shore.inshore.has(described)
      and best.mismatches > shore.spare_land {
    result is :agrees
  }

  // A description that's one column out costs a mismatch wherever a row crosses a coast. A roll
  // that gains far less only shows that the field's maker drew the coasts a little differently.
  gain = described.mismatches - best.mismatches
  is_coastal_noise = is_one_column_apart(described.layout, best.layout)
    and best.mismatches > 0
    and gain <= crossings / 4

  // A start that puts every value on land leaves no doubt, so the shore is only asked otherwise.
  candidates = shore.inshore.filter(fit => {
    best.mismatches > shore.spare_land and fit.layout.scan == best.layout.scan
  })

  if gain <= 0 or is_coastal_noise or candidates.has(described) { return :agrees }

  better = match candidates.min_by(fit => fit.mismatches) {
    some(fit) if fit.mismatches < described.mismatches => fit
    else => best
  }

  :contradicts(Contradiction { described, better })
}

// A field that's relabeled as it was told isn't held back again. Its counts are then the same, but
// ties go to the new description, so the best fit and the order of the starts may differ.
pub proof fn relabeled_field_stands(
  described: Fit,
  best: Fit,
  crossings: Int,
  shore: Shore,
  new_best: Fit,
  new_shore: Shore,
) {
  require new_best.mismatches == best.mismatches, new_best.layout.scan == best.layout.scan
  require new_shore.spare_land == shore.spare_land
  require every fit in shore.inshore { new_shore.inshore.has(fit) }
  claim if decide(described, best, crossings, shore) is :contradicts(found) {
    decide(found.better, new_best, crossings, new_shore) is :agrees
  }
}

fn is_one_column_apart(first: Layout, second: Layout) -> Bool {
  distance = (first.first_column - second.first_column).abs()
  first.scan == second.scan and (distance == 1 or distance == first.columns - 1)
}
