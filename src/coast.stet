// Tests a field's description against the coastlines.
//
// A footprint has a flag for each of a field's points, in the file's order, which is set where
// there's a value. It's laid on the mask in every scan order and at every roll. A mismatch is a
// point that then falls on the wrong side of a coast.
//
// Many fields have values one point beyond the mask's coast. If such a field covers only part of
// the land, sliding it inland mends mismatches, so their count alone can't settle where it starts.
// A value is offshore if there's no land at its point or at any of the eight around it.
import ./fits { is_turned, wrong_points }
import ./flags { Flags }
import ./grid { Placement }
import ./layout { Layout, all_scans }
import ./mask { Mask }
import ./search { Fit, Match, Search }
import ./trial { Surface }

// How well a footprint has to correlate with the land or the sea before its gaps count as coasts.
// Cloud or polar ice can resemble a turned map by chance. Less is asked of a field that's known to
// be about land, since a crop covers only part of it.
pub const min_correlation = 0.6
const min_land_product_correlation = 0.25

pub data Contradiction { described: Fit, better: Fit }

pub type Verdict = agrees | no_coastline | contradicts(Contradiction)

// A verdict, with what it takes to choose among a field's footprints. Those parts are about the
// best fit, so they don't depend on the description.
pub data Finding {
  verdict: Verdict = :no_coastline,
  correlation: F64 = 0.0,
  keeps_to: Surface? = none,  // It's none if there's no coastline, or the values are on both.
  is_exact: Bool = false,     // It has values on just that surface.
}

// A finding that names an orientation is exact just when that has no mismatches.
pub spec fn Finding.is_consistent(self) -> Bool {
  if @verdict is :contradicts(found) { @is_exact == (found.better.mismatches == 0) } else { true }
}

// How a field on land meets the shore, in the scan order that fits best.
pub data Shore {
  // The starts that leave no value offshore, going east from the described one.
  inshore: List<Fit> = [],
  // How many points of land the field has too few values to cover. A start has no more mismatches
  // than this just when it puts every value on land.
  spare_land: Size = 0,
}

pub fn judge(footprint: Flags, placement: Placement, mask: Mask, is_land_product: Bool) -> Finding {
  require footprint.size == placement.layout.stored_size()
  require placement.layout.columns == mask.lattice.columns
  require placement.top + placement.layout.rows <= mask.lattice.rows

  spec land = mask.land
  spec top = placement.top
  spec described = placement.layout

  // A field whose gaps match the mask exactly as it's described is never held back.
  claim if wrong_points(footprint, described, land, top, :land) == 0 {
    result.verdict is not :contradicts(_)
  }

  // One that only matches it exactly in some other way always is, and such a way is named.
  claim every other: Layout {
    if is_turned(other, described)
        and fits.has_coast(land, top, described.rows)
        and wrong_points(footprint, other, land, top, :land) == 0
        and wrong_points(footprint, described, land, top, :land) > 0 {
      result.verdict is :contradicts(found)
        and wrong_points(footprint, found.better.layout, land, top, :land) == 0
    }
  }

  // Either way it keeps to the land, so that no filler can overrule its verdict.
  claim every other: Layout {
    if is_turned(other, described)
        and fits.has_coast(land, top, described.rows)
        and wrong_points(footprint, other, land, top, :land) == 0 {
      result.keeps_to == :land
    }
  }

  // One that matches the sea exactly in some way is judged there, unless it can match the land too.
  // Either way, it's only written or told to turn where it matches exactly.
  claim every other: Layout {
    if is_turned(other, described)
        and fits.has_coast(land, top, described.rows)
        and wrong_points(footprint, other, land, top, :sea) == 0 {
      result.is_exact and result.keeps_to is some(surface) and match result.verdict {
        :agrees => wrong_points(footprint, described, land, top, surface) == 0
        :contradicts(found) => wrong_points(footprint, described, land, top, surface) > 0
          and is_turned(found.better.layout, described)
          and wrong_points(footprint, found.better.layout, land, top, surface) == 0
        :no_coastline => false
      }
    }
  }

  claim result.is_consistent()

  // The rest depends on which surface the values are taken to be on, as `weigh` claims.
  claim if result.verdict is :contradicts(_) { weigh called }
  claim if result.verdict is :agrees {
    weigh called or wrong_points(footprint, described, land, top, :land) == 0
  }

  claim every weigh(_, _, _) returned verdict { verdict == result.verdict }
  claim before weigh(given, _, _) {
    identical(given.footprint, footprint)
      and identical(given.mask, mask)
      and given.top == top
      and given.described.layout == described
  }

  if footprint.is_uniform() {
    prove every other: Layout {
      if is_turned(other, described) and fits.has_coast(land, top, described.rows) {
        wrong_points(footprint, other, land, top, :land) > 0
          and wrong_points(footprint, other, land, top, :sea) > 0
      }
    } by {
      fits.uniform_never_matches(footprint, other, land, top)
    }

    return Finding {}
  }

  finder = Search.new(footprint, placement, mask)
    else return Finding { verdict: :agrees, correlation: 1.0, keeps_to: :land, is_exact: true }
  (surface, best) = find_surface(finder, is_land_product) else return Finding {}
  Finding {
    verdict: weigh(finder, surface, best.fit),
    correlation: best.correlation,
    keeps_to: if surface is :sea or keeps_to_land(finder, best.fit) { surface } else { none },
    is_exact: best.fit.mismatches == 0,
  }
}

// On a coarse grid, even the points next to the coast can be a large share of the values. Every
// scan is asked, since which of them is the best can depend on the description.
fn keeps_to_land(finder: Search, best: Fit) -> Bool {
  best.mismatches == 0
    or finder.is_mostly_on_land(best)
    or all_scans.any(scan => not finder.inshore(scan).is_empty())
}

// It's false if so many values can't keep to the land in any orientation, which saves a slow
// search.
pub fn may_keep_to_land(values: Int, placement: Placement, mask: Mask) -> Bool {
  (top, rows) = (placement.top, placement.layout.rows)
  fewest = values - rows  // Some may be in a repeated edge.
  7 * fewest <= 8 * mask.land.land_in_rows(top, rows)
    or fewest <= mask.land.widened(top, rows).land_in_rows(0, rows)
}

// It's false if so many values can't match the sea exactly in any orientation.
pub fn may_match_sea(values: Int, placement: Placement, mask: Mask) -> Bool {
  Placement { top, layout } = placement
  sea = layout.rows * layout.columns - mask.land.land_in_rows(top, layout.rows)
  sea <= values <= sea + layout.rows * Int(layout.repeats_edge)
}

// Whether a footprint on land would be told to take this orientation, if it were described in one
// that leaves no value offshore. Takes an orientation that does leave some.
pub fn is_named_for_inshore(footprint: Flags, placement: Placement, mask: Mask) -> Bool {
  finder = Search.new(footprint, placement, mask) else return false
  named = finder.described
  best = finder.best(:land, -F64.infinity()) else panic("any correlation will do")
  if best.fit.mismatches < named.mismatches { return false }

  // A start in its own scan that leaves none would be named instead, if that fitted better.
  rivals = finder.inshore(named.layout.scan)
  all_scans.any(
    scan => scan != named.layout.scan and finder.inshore(scan).any(fit => {
      fit.mismatches > named.mismatches and rivals.all(rival => rival.mismatches >= fit.mismatches)
    })
  )
}

// Returns the surface whose coasts the gaps follow, if there is one, and the best fit on it.
fn find_surface(finder: Search, is_land_product: Bool) -> (Surface, Match)? {
  claim if result is some((surface, best)) { is_best(finder, surface, best.fit) }
  claim every other: Layout {
    if finder.may_have(other)
        and finder.wrong(other, :land) == 0
        and fits.has_coast(finder.mask.land, finder.top, other.rows) {
      result is some((surface, _)) and surface == :land
    }
  }

  claim every other: Layout {
    if finder.may_have(other)
        and finder.wrong(other, :sea) == 0
        and fits.has_coast(finder.mask.land, finder.top, other.rows) {
      result is some((_, best)) and best.fit.mismatches == 0
    }
  }

  // Neither search has to find a fit that would be too poor to change the surface.
  needed = needed_on_land(is_land_product)
  land = finder.best(:land, needed)
  prove every other: Layout {
    if finder.may_have(other)
        and finder.wrong(other, :land) == 0
        and fits.has_coast(finder.mask.land, finder.top, other.rows) {
      finder.fits_well(other, :land, needed)
    }
  } by {
    search.exact_fits_well(finder, other, :land, needed)
  }

  // The sea can't correlate better than an exact match, though with rounding it might seem to.
  on_land = land?.correlation else -1.0
  if land is some(found) and found.fit.mismatches == 0 and on_land >= needed {
    return (:land, found)
  }

  to_beat = if on_land >= needed { min(on_land, search.exact_correlation) } else { min_correlation }
  sea = finder.best(:sea, to_beat)

  // So this search can't give up on an exact match.
  prove every other: Layout {
    if finder.may_have(other)
        and finder.wrong(other, :sea) == 0
        and fits.has_coast(finder.mask.land, finder.top, other.rows) {
      finder.fits_well(other, :sea, to_beat)
    }
  } by {
    search.exact_fits_well(finder, other, :sea, to_beat)
  }

  // An exact match with the sea outweighs keeping to the land.
  if sea is some(found) and found.fit.mismatches == 0 { return (:sea, found) }
  surface = try surface_of(on_land, sea?.correlation else -1.0, is_land_product)

  // In rows that are mostly land, a crop can be more like the sea once it's turned.
  placement = Placement { top: finder.top, layout: finder.described.layout }
  if surface is :sea
      and is_land_product
      and may_keep_to_land(finder.footprint.total(), placement, finder.mask) {
    best = land else finder.best(:land, -F64.infinity()) else panic("any correlation will do")
    if keeps_to_land(finder, best.fit) {
      return if best.correlation >= needed { (:land, best) } else { none }
    }
  }

  (surface, (if surface is :land { land } else { sea }) else panic("it correlates well"))
}

// Whether a fit has its true count, and no scan and start have a lower one.
spec fn is_best(finder: Search, surface: Surface, best: Fit) -> Bool {
  finder.may_have(best.layout)
    and best.mismatches == finder.wrong(best.layout, surface)
    and every other: Layout {
      if finder.may_have(other) { best.mismatches <= finder.wrong(other, surface) }
    }
}

fn weigh(finder: Search, surface: Surface, best: Fit) -> Verdict {
  proved require is_best(finder, surface, best)
  spec given = finder.described.layout
  claim result is :agrees | :contradicts(_)

  // A report's counts are true, and it names an orientation that fits better, in the best scan.
  claim if result is :contradicts(found) {
    found.described.mismatches == finder.wrong(given, surface)
      and finder.may_have(found.better.layout)
      and found.better.layout.scan == best.layout.scan
      and found.better.mismatches == finder.wrong(found.better.layout, surface)
      and found.better.mismatches < found.described.mismatches
  }

  claim if best.mismatches == 0 and finder.wrong(given, surface) > 0 {
    result is :contradicts(found) and found.better == best
  }

  // A description that can be bettered only stands if the best fit is in its own scan, and is
  // either the next column, or on land while the description leaves no value offshore.
  claim if result is :agrees and best.mismatches < finder.wrong(given, surface) {
    best.layout.scan == given.scan
      and (is_one_column_apart(given, best.layout)
        or (surface == :land
          and fits.is_inshore(finder.footprint, given, finder.mask.land, finder.top)))
  }

  // A field on land with no value offshore is only sent to another start if that has all on land.
  claim if result is :contradicts(found)
      and surface == :land
      and found.better.layout.scan == given.scan
      and fits.is_inshore(finder.footprint, given, finder.mask.land, finder.top) {
    fits.is_all_on_land(finder.footprint, found.better.layout, finder.mask.land, finder.top)
  }

  // Unless the best has every value on land, a report names the best of the starts that fit better
  // and leave no value offshore. If there's none, it names the best of all.
  claim every other: Layout {
    if result is :contradicts(found)
        and surface == :land
        and not fits.is_all_on_land(finder.footprint, best.layout, finder.mask.land, finder.top)
        and is_inshore_gain(finder, other, best) {
      is_inshore_gain(finder, found.better.layout, best)
        and found.better.mismatches <= finder.wrong(other, :land)
    }
  }

  claim if result is :contradicts(found) and found.better != best {
    surface == :land and is_inshore_gain(finder, found.better.layout, best)
  }

  described = finder.described_fit(surface)

  // The shore takes time to survey, and can't change a fit that has every value on land, or a
  // description that fits best.
  spare_land = finder.spare_land(best.layout.scan)
  shore = if surface is :land and spare_land < best.mismatches < described.mismatches {
    Shore { inshore: finder.inshore(best.layout.scan), spare_land }
  } else {
    Shore {}
  }

  crossings = finder.mask.land.crossings[finder.top..finder.top + described.layout.rows]
  decide(described, best, crossings.sum(count => Int(count)), shore)
}

// Whether a start in the best scan leaves no value offshore, and fits better than the description.
spec fn is_inshore_gain(finder: Search, start: Layout, best: Fit) -> Bool {
  finder.may_have(start)
    and start.scan == best.layout.scan
    and fits.is_inshore(finder.footprint, start, finder.mask.land, finder.top)
    and finder.wrong(start, :land) < finder.wrong(finder.described.layout, :land)
}

fn needed_on_land(is_land_product: Bool) -> F64 {
  if is_land_product { min_land_product_correlation } else { min_correlation }
}

// Takes a footprint's best correlation with each surface.
pub fn surface_of(on_land: F64, at_sea: F64, is_land_product: Bool) -> Surface? {
  // The oceans, turned over, look a little like the continents, so the sea is ruled out first.
  if at_sea > on_land {
    return if at_sea >= min_correlation { :sea } else { none }
  }

  if on_land >= needed_on_land(is_land_product) { :land } else { none }
}

pub fn decide(described: Fit, best: Fit, crossings: Int, shore: Shore) -> Verdict {
  // A field is only held back for an orientation that fits better, so never if it fits exactly.
  claim if result is :contradicts(found) {
    found.described == described
      and found.better.mismatches < described.mismatches
      and best.mismatches < described.mismatches
      and found.better.layout.scan == best.layout.scan
  }

  // Of the starts that fit better and leave no value offshore, the best is named. If there's none,
  // or the best of all has every value on land, that one is.
  spec improvements = shore.inshore.filter(fit => {
    fit.layout.scan == best.layout.scan and fit.mismatches < described.mismatches
  })

  claim if result is :contradicts(found) {
    if improvements.is_empty() or best.mismatches <= shore.spare_land {
      found.better == best
    } else {
      improvements.has(found.better)
        and every fit in improvements { found.better.mismatches <= fit.mismatches }
    }
  }

  // A description that's off, however slightly, isn't accepted beside one that fits exactly.
  claim if best.mismatches == 0 and described.mismatches > 0 { result is :contradicts(_) }

  // Nor is one that fits better in another scan order.
  claim if best.mismatches < described.mismatches and best.layout.scan != described.layout.scan {
    result is :contradicts(_)
  }

  // A description that leaves no value offshore stands, unless another start has all on land.
  claim if described.layout.scan == best.layout.scan
      and shore.inshore.has(described)
      and best.mismatches > shore.spare_land {
    result is :agrees
  }

  // A description that's one column out costs a mismatch wherever a row crosses a coast. A roll
  // that gains far less only shows that the field's maker drew the coasts a little differently.
  gain = described.mismatches - best.mismatches
  is_coastal_noise = is_one_column_apart(described.layout, best.layout)
    and best.mismatches > 0
    and gain <= crossings / 4

  // A start that puts every value on land leaves no doubt, so the shore is only asked otherwise.
  candidates = shore.inshore.filter(fit => {
    best.mismatches > shore.spare_land and fit.layout.scan == best.layout.scan
  })

  if gain <= 0 or is_coastal_noise or candidates.has(described) { return :agrees }

  better = match candidates.min_by(fit => fit.mismatches) {
    some(fit) if fit.mismatches < described.mismatches => fit
    else => best
  }

  :contradicts(Contradiction { described, better })
}

// A field that's relabeled as it was told isn't held back again. Its counts are then the same, but
// ties go to the new description, so the best fit and the order of the starts may differ.
pub proof fn relabeled_field_stands(
  described: Fit,
  best: Fit,
  crossings: Int,
  shore: Shore,
  new_best: Fit,
  new_shore: Shore,
) {
  require new_best.mismatches == best.mismatches, new_best.layout.scan == best.layout.scan
  require new_shore.spare_land == shore.spare_land
  require every fit in shore.inshore { new_shore.inshore.has(fit) }
  claim if decide(described, best, crossings, shore) is :contradicts(found) {
    decide(found.better, new_best, crossings, new_shore) is :agrees
  }
}

fn is_one_column_apart(first: Layout, second: Layout) -> Bool {
  spec east = (second.first_column - first.first_column).floor_mod(first.columns)
  claim if first.columns == second.columns and first.columns > 1 {
    result == (first.scan == second.scan and (east == 1 or east == first.columns - 1))
  }

  distance = (first.first_column - second.first_column).abs()
  first.scan == second.scan and (distance == 1 or distance == first.columns - 1)
}
