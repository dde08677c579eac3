// Compares two maps of flags at every roll at once.
//
// As one run of ones slides past another, their overlap rises, stays level and falls. So a pair of
// runs only changes the slope of the total at four rolls, and two running sums give the totals. The
// work then grows with how often the rows cross a coast, and not with the square of their length.
import ./bits
import ./layout { Count }

pub data Comparison {
  // How many flags differ once the first map is rolled east by each number of columns.
  mismatches: List<Int>,
  // How often the second map's rows change between 0 and 1.
  crossings: Int,
}

// Each flag has to be 0 or 1.
pub fn compare(moving: [u8], fixed: [u8], columns: Count) -> Comparison {
  require moving.size == fixed.size, fixed.size % columns == 0

  // The change of slope at each slide from -columns to columns, were the rows not joined in a ring.
  var bends = List.filled(2 * columns + 1, 0)
  var fixed_runs = List<(Int, Int)>(), crossings = 0
  for at in 0..fixed.size by columns {
    fixed_row = fixed[at..at + columns]
    fixed_runs.clear()
    bits.each_run(fixed_row, (start, end) => fixed_runs.push((start + columns, end + columns)))

    // A run that's cut in two by the end of the row only counts once.
    crossings += 2 * (fixed_runs.size - Int(fixed_row[0] & fixed_row[columns - 1]))

    bits.each_run(moving[at..at + columns], (start, end) => {
      for (fixed_start, fixed_end) in fixed_runs {
        bends[fixed_start - end] += 1
        bends[fixed_start - start] -= 1
        bends[fixed_end - end] -= 1
        bends[fixed_end - start] += 1
      }
    })
  }

  var mismatches = List.filled(columns, bits.count_flags(moving) + bits.count_flags(fixed))
  var overlap = 0, slope = 0
  for slide, bend in bends {
    mismatches[slide % columns] -= 2 * overlap
    slope += bend
    overlap += slope
  }

  Comparison { mismatches, crossings }
}
