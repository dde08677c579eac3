// A plain version of align.stet, which gives each point a slot and counts every orientation in
// full. Its job is to show that the program's shortcuts change no output and no report.
//
// It can't notice a mistake in code that it shares with the program. That includes `decide` and
// `surface_of`, which make the verdict, and also reading and describing grids and wording reports.
// drawings/model.tests checks the verdicts' rules with no shared code.
import ./align { covered_part, explain, explain_move }
import ./coast { Finding, Shore, decide, surface_of }
import ./grid { Grid, Placement }
import ./judgment { Judgment }
import ./latitudes { Move }
import ./lattice { Lattice }
import ./layout { Layout, Scan, Window, all_scans }
import ./packing { Packing }
import ./refusal { Refusal }
import ./region { Region }
import ./memory { Aligned }
import ./samples { plain_pack, section }
import ./search { Fit }
import ./trial { Surface }

data Field {
  discipline: u8,
  identification: [u8],
  local_use: [u8],
  grid: [u8],
  product: [u8],
  representation: [u8],
  bitmap: [u8]?,
  packed: [u8],
}

fn first_field(message: [u8]) -> Field {
  found = memory.fields(message)[0]
  Field {
    discipline: found.discipline,
    identification: memory.part(message, found.identification),
    local_use: memory.part(message, found.local_use),
    grid: memory.part(message, found.grid),
    product: memory.part(message, found.product),
    representation: memory.part(message, found.representation),
    bitmap: if found.bitmap is some(:inside(bitmap)) { memory.part(message, bitmap) } else { none },
    packed: memory.part(message, found.packed),
  }
}

pub fn to_map<T: Plain>(stored: [T], layout: Layout, window: Window) -> List<T> {
  var map = List<T>()
  for row in window.top..window.top + window.rows {
    for column in window.left..window.left + window.columns {
      map.push(stored[layout.position(row, column % layout.columns)])
    }
  }

  map
}

fn code_at(packed: [u8], index: Int, width: Int) -> u64 {
  var code = u64(0)
  for at in index * width..(index + 1) * width {
    code = code << 1 | u64((packed[at / 8] >> (7 - at % 8)) & 1)
  }

  code
}

// Returns the code at each point, or none for a gap. The field's sizes have to agree.
fn codes_of(field: Field, points: Int) -> List<u64?> {
  width = Packing.read(field.representation).width
  var codes = List<u64?>(), used = 0
  for point in 0..points {
    if field.bitmap is some(bitmap) and code_at(bitmap, point, 1) == 0 {
      codes.push(none)
    } else {
      codes.push(code_at(field.packed, used, width))
      used += 1
    }
  }

  codes
}

pub data Mask { lattice: Lattice, land: List<Bool> }

pub fn Mask.read(message: [u8]) -> Mask {
  field = first_field(message)
  Grid { lattice, layout, .. } = grid.read(field.grid)
  packing = Packing.read(field.representation)
  stored = codes_of(field, layout.stored_size())
    .map(code => { code is some(fraction) and packing.number(fraction) >= 0.5 })

  Mask { lattice, land: to_map(stored, layout, layout.whole_map()) }
}

fn Mask.is_near_land(self, row: Int, column: Int) -> Bool {
  [row - 1, row, row + 1].any(y => [column - 1, column, column + 1].any(x => {
    0 <= y < @lattice.rows and @land[y * @lattice.columns + x.floor_mod(@lattice.columns)]
  }))
}

// Aligns the first field of a message.
pub fn align(message: [u8], mask: Mask, region: Region) -> Aligned {
  field = first_field(message)
  placement = grid.read(field.grid, mask.lattice.columns).place_on(mask.lattice)
  layout = placement.layout
  codes = codes_of(field, layout.stored_size())
  verdict = match judge_codes(codes, field, placement, mask) {
    :unmoved(within_rows) => within_rows
    :misplaced(move) =>
      fail Refusal.wrong_orientation(explain_move(move, placement.top, mask.lattice))
  }

  if verdict is :contradicts(found) {
    fail Refusal.wrong_orientation(explain(found, placement.top, mask.lattice))
  }

  if (layout.edge_conflict(i => codes[i] else 0) else layout.edge_conflict(i => codes[i]))
      is some(row) {
    fail Refusal.edge_conflict(mask.lattice.latitude(placement.top + row))
  }

  wanted = mask.lattice.window(region) else fail Refusal.outside_region
  window = covered_part(wanted, placement) else fail Refusal.outside_region
  map = to_map(codes, layout, Window { ..window, top: window.top - placement.top })
  kept = map.filter_map(code => code)
  flags = plain_pack(map.map(code => u64(Int(code is not none))), 1)
  sections = concat([
    field.identification,
    field.local_use,
    grid.describe(field.grid, mask.lattice, window),
    field.product,
    packing.with_count(field.representation, u32(kept.size)),
    if field.bitmap is none { section(6, [255]) } else { section(6, concat([[0], flags])) },
    section(7, plain_pack(kept, Packing.read(field.representation).width)),
  ])

  size = u64(20 + sections.size).be_bytes()
  Aligned {
    message: concat(["GRIB", [0, 0, field.discipline, 2], size, sections, "7777"]),
    is_confirmed: verdict is :agrees,
  }
}

// The points that have values, if this number is the filler or there's none.
data Gaps { filler: u64?, footprint: List<Bool> }

// Returns the gaps without a filler, and then with each number that could be one.
fn all_gaps(codes: [u64?], field: Field, layout: Layout) -> List<Gaps> {
  packing = Packing.read(field.representation)
  footprint = codes.map(code => {
    code is some(value) and not (packing.is_float() and packing.number(value).is_nan())
  })

  // A float's two zeros are one number.
  numbers = List.filled_by(codes.size, i => if not footprint[i] {
    none
  } else {
    codes[i].map(code => if packing.is_float() and packing.number(code) == 0.0 { 0 } else { code })
  })

  var counts = Map<u64, Int>(), found: List<Gaps> = [Gaps { filler: none, footprint }]
  for number in numbers.filter_map(number => number).sorted() { counts.increment(number) }
  for filler, count in counts {
    if count <= 1 + Int(layout.repeats_edge) or 8 * count <= ones(footprint) { continue }
    others = numbers.map(number => number is not none and number != filler)
    found.push(Gaps { filler, footprint: others })
  }

  found
}

// What's found at some rows, by which of the gaps, and how many of those were tried.
data Check { placement: Placement, finding: Finding, chosen: Int, tried: Int }

fn check(gaps: [Gaps], placement: Placement, mask: Mask, is_land_product: Bool) -> Check {
  plain = judge(gaps[0].footprint, placement, mask, is_land_product)
  if plain.keeps_to == :land or plain.is_exact or not is_land_product {
    return Check { placement, finding: plain, chosen: 0, tried: 1 }
  }

  unfilled = Check { placement, finding: plain, chosen: 0, tried: gaps.size }
  var fillers = List<Check>()
  for chosen in 1..gaps.size {
    if not gaps[chosen].footprint.has(true) { continue }
    finding = judge(gaps[chosen].footprint, placement, mask, true)
    is_majority = 2 * ones(gaps[chosen].footprint) < ones(gaps[0].footprint)
    if is_majority or finding.is_exact or finding.keeps_to == :land {
      fillers.push(Check { ..unfilled, finding, chosen })
    }
  }

  best = fillers.min_by(found => rank(found.finding)) else return unfilled
  is_on_land = plain.verdict is not :no_coastline and plain.keeps_to != :sea
  if is_on_land and plain.correlation >= 0.6 and plain.correlation >= best.finding.correlation {
    unfilled
  } else {
    best
  }
}

fn rank(found: Finding) -> (Bool, Bool, Bool, F64) {
  is_exact_as_described = found.is_exact and found.verdict is :agrees
  (not found.is_exact, found.keeps_to != :land, not is_exact_as_described, -found.correlation)
}

fn judge_codes(codes: [u64?], field: Field, placement: Placement, mask: Mask) -> Judgment {
  (gaps, is_land_product) = (all_gaps(codes, field, placement.layout), field.discipline == 2)
  given = check(gaps, placement, mask, is_land_product)
  Finding { verdict, keeps_to, is_exact, .. } = given.finding
  var starts: List<Layout> = [placement.layout]
  if verdict is :contradicts(found) and not is_exact { starts.push(found.better.layout) }

  // Exact moves come first, from every start.
  var choices = starts.flat_map(start => exact_moves(gaps, given, start, mask, is_land_product))
  for start in starts {
    if keeps_to == :sea and (verdict is :agrees or start != placement.layout) { continue }
    moves = rough_moves(gaps, given, start, mask, is_land_product).filter(moved => {
      exact_moves(gaps, moved, start, mask, is_land_product).is_empty()
        and rough_moves(gaps, moved, start, mask, is_land_product).is_empty()
    })

    choices.extend(moves.sorted_by(moved => rank(moved.finding)))
  }

  best = choices.first() else return :unmoved(verdict)
  (_, before, _) = counts(gaps[best.chosen].footprint, placement, mask)
  (_, after, wrong) = counts(gaps[best.chosen].footprint, best.placement, mask)
  :misplaced(Move { to: best.placement, before, after, is_exact: wrong == 0 })
}

// Returns the values offshore, the values at sea and the wrong points.
fn counts(footprint: [Bool], placement: Placement, mask: Mask) -> (Int, Int, Int) {
  Placement { top, layout } = placement
  var offshore = 0, at_sea = 0, wrong = 0
  for i, has_value in to_map(footprint, layout, layout.whole_map()) {
    is_land = mask.land[top * layout.columns + i]
    wrong += Int(has_value != is_land)
    if has_value and not is_land {
      at_sea += 1
      offshore += Int(not mask.is_near_land(top + i / layout.columns, i % layout.columns))
    }
  }

  (offshore, at_sea, wrong)
}

// Returns the check at each move that matches the land exactly, with those that keep the direction
// first.
fn exact_moves(
  gaps: [Gaps],
  given: Check,
  layout: Layout,
  mask: Mask,
  is_land_product: Bool,
) -> List<Check> {
  var layouts: List<Layout> = [layout], found = List<Check>()
  if not given.finding.is_exact {
    layouts.push(Layout { ..layout, scan: Scan.from_mode(layout.scan.mode() ^ 0x40) })
  } else if given.finding.verdict is :agrees {
    return found
  }

  is_exact_alone = given.finding.is_exact and given.chosen == 0
  for turned in layouts {
    moves =
      List.filled_by(mask.lattice.rows - layout.rows + 1, top => Placement { top, layout: turned })
    for chosen in 0..if is_land_product and not is_exact_alone { gaps.size } else { 1 } {
      footprint = gaps[chosen].footprint
      if counts(footprint, Placement { ..given.placement, layout }, mask).1 == 0 { continue }
      to = moves.first_where(move => counts(footprint, move, mask).2 == 0) else continue
      moved = check(gaps, to, mask, is_land_product)
      if moved.confirms(chosen) { found.push(moved) }
    }
  }

  found
}

fn Check.confirms(self, chosen: Int) -> Bool {
  @chosen == chosen and @finding.verdict is :agrees and @finding.keeps_to != :sea
}

// Returns the check at each move that leaves far fewer values offshore.
fn rough_moves(
  gaps: [Gaps],
  given: Check,
  layout: Layout,
  mask: Mask,
  is_land_product: Bool,
) -> List<Check> {
  start = Placement { ..given.placement, layout }
  Finding { verdict, keeps_to, .. } = given.finding
  moves = List.filled_by(mask.lattice.rows - layout.rows + 1, top => Placement { top, layout })
  may_be_inshore = gaps[1..given.tried].any(other => {
    other.footprint.has(true) and counts(other.footprint, start, mask).0 == 0
  })

  // Only an exact move can better an exact match.
  var found = List<Check>()
  if given.finding.is_exact { return found }
  for chosen in 0..given.tried {
    footprint = gaps[chosen].footprint
    best = moves.min_by(move => counts(footprint, move, mask)) else panic("there's one")
    ((offshore, at_sea, _), unmoved) =
      (counts(footprint, best, mask), counts(footprint, start, mask))
    if at_sea >= unmoved.1 or 8 * offshore >= unmoved.0 { continue }
    if (verdict is :no_coastline and may_be_inshore)
        or (chosen != given.chosen and keeps_to is not none)
        or (keeps_to == :land and is_named_for_inshore(footprint, start, mask)) {
      continue
    }

    moved = check(gaps, best, mask, is_land_product)
    if moved.confirms(chosen) { found.push(moved) }
  }

  found
}

// Whether it fits best, and so would be named for some description with no value offshore.
fn is_named_for_inshore(footprint: [Bool], named: Placement, mask: Mask) -> Bool {
  Placement { top, layout } = named
  land = mask.land[top * layout.columns..(top + layout.rows) * layout.columns]
  near =
    List.filled_by(land.size, i => mask.is_near_land(top + i / layout.columns, i % layout.columns))
  wrong = counts(footprint, named, mask).2
  var own = List<Int>(), others = List<Int>()
  for scan in all_scans {
    map = to_map(footprint, Layout { ..layout, scan }, layout.whole_map())
    on_shore = mismatches(map, near, layout.columns)
    for roll, count in mismatches(map, land, layout.columns) {
      if count < wrong { return false }
      if on_shore[roll] != ones(near) - ones(map) { continue }
      if scan == layout.scan { own.push(count) } else { others.push(count) }
    }
  }

  others.any(count => wrong < count <= (own.min() else count))
}

// Returns the start and end of each run of set flags.
fn runs(flags: [Bool]) -> List<(Int, Int)> {
  var found = List<(Int, Int)>(), start = 0
  for at in 0..flags.size {
    if not flags[at] {
      start = at + 1
    } else if at + 1 == flags.size or not flags[at + 1] {
      found.push((start, at + 1))
    }
  }

  found
}

fn ones(flags: [Bool]) -> Int { flags.count(flag => flag) }

// How many flags differ once the first map is rolled east by each number of columns.
fn mismatches(moving: [Bool], fixed: [Bool], columns: Int) -> List<Int> {
  // The change in the overlap's slope at each slide from -columns to columns.
  var bends = List.filled(2 * columns + 1, 0)
  for at in 0..fixed.size by columns {
    fixed_runs = runs(fixed[at..at + columns])
    for (start, end) in runs(moving[at..at + columns]) {
      for (fixed_start, fixed_end) in fixed_runs {
        bends[columns + fixed_start - end] += 1
        bends[columns + fixed_start - start] -= 1
        bends[columns + fixed_end - end] -= 1
        bends[columns + fixed_end - start] += 1
      }
    }
  }

  var counts = List.filled(columns, ones(moving) + ones(fixed)), overlap = 0, slope = 0
  for slide, bend in bends {
    counts[slide % columns] -= 2 * overlap
    slope += bend
    overlap += slope
  }

  counts
}

fn correlation(footprint: [Bool], layout: Layout, land: [Bool]) -> F64 {
  map = to_map(footprint, layout, layout.whole_map())
  var both = 0
  for i, flag in map { both += Int(flag and land[i]) }
  (points, values, land_points) = (F64(map.size), F64(ones(map)), F64(ones(land)))
  spread = values * (points - values) * land_points * (points - land_points)
  if spread == 0.0 { 0.0 } else { (F64(both) * points - values * land_points) / spread.sqrt() }
}

fn best_fit(fits: [Fit]) -> Fit {
  fits.min_by(fit => fit.mismatches) else panic("there are some")
}

pub fn judge(
  footprint: [Bool],
  placement: Placement,
  mask: Mask,
  is_land_product: Bool,
) -> Finding {
  (top, described, columns) = (placement.top, placement.layout, placement.layout.columns)
  land = mask.land[top * columns..(top + described.rows) * columns]
  if not (footprint.has(false) and footprint.has(true)) { return Finding {} }
  if to_map(footprint, described, described.whole_map()) == land {
    return Finding { verdict: :agrees, correlation: 1.0, keeps_to: :land, is_exact: true }
  }

  // Every orientation, in the order that settles ties.
  var on_land = List<Fit>()
  for scan in all_scans.sorted_by(scan => (scan.mode() ^ described.scan.mode()).count_ones()) {
    map = to_map(footprint, Layout { ..described, scan }, described.whole_map())
    for roll, count in mismatches(map, land, columns) {
      first_column = (described.first_column + roll) % columns
      on_land.push(Fit { layout: Layout { ..described, scan, first_column }, mismatches: count })
    }
  }

  at_sea = on_land.map(fit => Fit { ..fit, mismatches: land.size - fit.mismatches })
  like_land = correlation(footprint, best_fit(on_land).layout, land)
  like_sea = -correlation(footprint, best_fit(at_sea).layout, land)
  var surface: Surface = surface_of(like_land, like_sea, is_land_product) else return Finding {}

  near = List.filled_by(land.size, i => mask.is_near_land(top + i / columns, i % columns))
  placed = to_map(footprint, best_fit(on_land).layout, described.whole_map())
  strays = ones(List.filled_by(land.size, i => placed[i] and not land[i]))
  keeps_to_land = 8 * strays <= ones(placed) or all_scans.any(scan => {
    turned = to_map(footprint, Layout { ..described, scan }, described.whole_map())
    mismatches(turned, near, columns).has(ones(near) - ones(turned))
  })

  is_just_water = best_fit(at_sea).mismatches == 0 and best_fit(on_land).mismatches > 0
  if surface is :sea and is_land_product and keeps_to_land and not is_just_water {
    if like_land < 0.25 { return Finding {} }
    surface = :land
  }

  fits = if surface is :land { on_land[..] } else { at_sea[..] }
  best = best_fit(fits)

  var shore = Shore {}
  if surface is :land {
    map = to_map(footprint, Layout { ..described, scan: best.layout.scan }, described.whole_map())
    starts = fits.filter(fit => fit.layout.scan == best.layout.scan)
    left_over = ones(near) - ones(map)
    for roll, count in mismatches(map, near, columns) {
      if count == left_over { shore.inshore.push(starts[roll]) }
    }

    shore.spare_land = max(ones(land) - ones(map), 0)
  }

  Finding {
    verdict: decide(fits[0], best, mismatches(land, land, columns)[1], shore),
    correlation: correlation(footprint, best.layout, land).abs(),
    keeps_to: if surface is :sea or keeps_to_land { surface } else { none },
    is_exact: best.mismatches == 0,
  }
}
