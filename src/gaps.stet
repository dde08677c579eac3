// Works out which of a field's points are gaps, and has its description judged by them.
//
// A bitmap and NaNs say so themselves. A land-surface product may also have a filler, such as 0 or
// 9999, which can only be told from its other numbers by where it is.
import ./coast { Finding, Verdict }
import ./flags { Flags }
import ./footprint
import ./grid { Placement }
import ./mask { Mask }
import ./output { BlockSize }
import ./stored { Stored }

pub fn judge(
  stored: Stored,
  is_land_product: Bool,
  placement: Placement,
  mask: Mask,
  block_size: BlockSize,
) -> Verdict {
  // A bitmap is always checked, unless the values are floats, whose NaNs are gaps too. Its verdict
  // is the field's, unless that's a land product with values on both land and sea.
  claim if succeeds and not stored.packing.is_float() and stored.present is some(present) {
    any coast.judge(gaps, placed, _, _) returned found {
      identical(gaps, present)
        and placed == placement
        and (result == found.verdict or (is_land_product and found.keeps_to is none))
    }
  }

  if stored.packing.numbers() is some(range) {
    numbers = footprint.where_in(stored, range, block_size)
    judge_numbers(stored, numbers, is_land_product, placement, mask, block_size)
  } else if stored.present is some(present) {
    judge_numbers(stored, present, is_land_product, placement, mask, block_size)
  } else if is_land_product {
    without_filler(stored, Flags.all_set(stored.points), placement, mask, block_size).verdict
  } else {
    :no_coastline
  }
}

// Takes the points that have a number, and not a gap in the bitmap or a NaN.
inline fn judge_numbers(
  stored: Stored,
  numbers: Flags,
  is_land_product: Bool,
  placement: Placement,
  mask: Mask,
  block_size: BlockSize,
) -> Verdict {
  plain = coast.judge(numbers, placement, mask, is_land_product)

  // In other fields, such as rain, a common value says nothing about the sea.
  if plain.keeps_to is not none or not is_land_product { return plain.verdict }

  // These gaps may only be the outline of a region, which can resemble the land too.
  filled = without_filler(stored, numbers, placement, mask, block_size)
  if filled.correlation > plain.correlation { filled.verdict } else { plain.verdict }
}

// Tries each common number as the filler, and returns the likeliest finding.
fn without_filler(
  stored: Stored,
  numbers: Flags,
  placement: Placement,
  mask: Mask,
  block_size: BlockSize,
) -> Finding {
  total = numbers.total()
  var best = Finding {}
  for code in footprint.common_codes(stored, numbers) {
    others = footprint.without(code, stored, numbers, block_size)
    filled = total - others.total()
    may_be_lone = filled <= 1 + Int(placement.layout.repeats_edge)
    if may_be_lone or 8 * filled <= total { continue }

    // A number that most values don't have is only a filler if the others are on land.
    is_majority = 2 * filled > total
    if not (is_majority or coast.may_keep_to_land(total - filled, placement, mask)) { continue }
    found = coast.judge(others, placement, mask, true)
    is_filler = is_majority or found.keeps_to == :land
    if is_filler and likelihood(found) > likelihood(best) { best = found }
  }

  best
}

// A number that fills the sea comes before one that covers much of the land.
fn likelihood(found: Finding) -> (Bool, F64) { (found.keeps_to == :land, found.correlation) }
