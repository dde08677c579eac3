// Works out which of a field's points are gaps, and checks its orientation by them.
//
// A bitmap and NaNs say so themselves. A land-surface product may also have a filler, such as 0 or
// 9999, which can only be told from its other numbers by where it is.
import io
import ./coast { Finding }
import ./flags { Flags }
import ./footprint
import ./grid { Placement }
import ./layout { Layout }
import ./mask { Mask }
import ./output { BlockSize }
import ./stored { Stored }

// A field that's being judged.
pub data Subject {
  stored: read Stored,
  numbers: read Flags,  // The points that have a number, and not a gap in the bitmap or a NaN.
  is_land_product: Bool,
  mask: read Mask,
  block_size: BlockSize,
}

// What the check of orientations finds at some rows, and the filler that it takes, if any.
pub data Check { placement: Placement, filler: u64? = none, finding: Finding }

pub inline fn Subject.check(self, placement: Placement) -> Check {
  plain = Check { placement, finding: coast.judge(@numbers, placement, @mask, @is_land_product) }

  // In other fields, such as rain, a common value says nothing about the sea.
  if not @is_land_product or plain.finding.keeps_to == :land or plain.finding.is_exact {
    return plain
  }

  // These gaps may only be the outline of a region, which can resemble the land or the sea too.
  filled = @check_fillers(placement) else return plain
  needed = max(coast.min_correlation, filled.finding.correlation)
  if plain.finding.keeps_to != :sea and plain.finding.correlation >= needed {
    plain
  } else {
    filled
  }
}

// Tries each common number as the filler, and returns the likeliest that leaves some values.
fn Subject.check_fillers(self, placement: Placement) -> Check? {
  total = @numbers.total()
  var taken = List<Check>()
  for (code, others) in @fillers(placement.layout) {
    // A number that most values don't have is only a filler if the others are on land, or match the
    // sea exactly.
    values = others.total()
    is_majority = 2 * values < total
    may_be_filler = is_majority
      or coast.may_match_sea(values, placement, @mask)
      or coast.may_keep_to_land(values, placement, @mask)
    if values == 0 or not may_be_filler { continue }
    found = coast.judge(others, placement, @mask, true)
    if is_majority or found.is_exact or found.keeps_to == :land {
      taken.push(Check { placement, filler: code, finding: found })
    }
  }

  taken.max_by(check => likelihood(check.finding))
}

// Goes through the numbers that could be the filler, each with the points that have any other.
// Those take a bit for every point, so they're found one at a time.
pub type Fillers { subject: read Subject, repeats_edge: Bool, codes: List<u64>, tried: Size = 0 }

pub fn Subject.fillers(self, layout: Layout) -> Fillers {
  codes = footprint.common_codes(@stored, @numbers)
  Fillers { subject: self, repeats_edge: layout.repeats_edge, codes }
}

pub Fillers is Iterator {
  fn next(edit self) -> (u64, Flags)? fails io.Error {
    Subject { stored, numbers, block_size, .. } = @subject
    while @codes.get(@tried) is some(code) {
      @tried += 1
      (others, total) = (footprint.without(code, stored, numbers, block_size), numbers.total())
      filled = total - others.total()
      may_be_lone = filled <= 1 + Int(@repeats_edge)
      if not may_be_lone and 8 * filled > total { return (code, others) }
    }

    none
  }
}

// An exact match comes first. Then a number that fills the sea comes before one that covers much of
// the land. Of exact matches that tie, the description's wins.
pub fn likelihood(found: Finding) -> (Bool, Bool, Bool, F64) {
  is_exact_as_described = found.is_exact and found.verdict is :agrees
  (found.is_exact, found.keeps_to == :land, is_exact_as_described, found.correlation)
}
