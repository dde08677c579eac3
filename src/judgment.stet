// Judges a field's description by its coastlines. gaps.stet chooses what counts as a gap, and has
// coast.stet try each orientation in the described rows. latitudes.stet then tries other rows.
import ./coast { Verdict }
import ./flags { Flags }
import ./footprint
import ./gaps { Subject }
import ./grid { Placement }
import ./latitudes { Move, find_move, is_fair }
import ./mask { Mask }
import ./output { BlockSize }
import ./stored { Stored }

// The verdict on a field in its described rows, unless it belongs in others.
pub type Judgment = unmoved(Verdict) | misplaced(Move)

pub fn judge(
  stored: Stored,
  is_land_product: Bool,
  placement: Placement,
  mask: Mask,
  block_size: BlockSize,
) -> Judgment {
  // A bitmap is always checked, unless the values are floats, whose NaNs are gaps too. Its verdict
  // is the field's, unless the bitmap shows its rows to be misplaced, or it's a land product whose
  // bitmap doesn't match exactly. If that keeps to the land, a filler can only give an exact move.
  claim if succeeds and not stored.packing.is_float() and stored.present is some(present) {
    any coast.judge(values, placed, _, _) returned found {
      identical(values, present)
        and placed == placement
        and (result == :unmoved(found.verdict)
          or (result is :misplaced(move) and is_fair(move, present, placement, mask, found.verdict))
          or (is_land_product
            and not found.is_exact
            and (found.keeps_to != :land
              or (result is :misplaced(by_filler) and by_filler.is_exact))))
    }
  }

  if stored.packing.numbers() is some(range) {
    numbers = footprint.where_in(stored, range, block_size)
    judge_subject(Subject { stored, numbers, is_land_product, mask, block_size }, placement)
  } else if stored.present is some(present) {
    judge_subject(
      Subject { stored, numbers: present, is_land_product, mask, block_size },
      placement,
    )
  } else if is_land_product {
    numbers = Flags.all_set(stored.points)
    judge_subject(Subject { stored, numbers, is_land_product, mask, block_size }, placement)
  } else {
    :unmoved(:no_coastline)
  }
}

inline fn judge_subject(subject: Subject, described: Placement) -> Judgment {
  check = subject.check(described)
  if find_move(subject, check) is some(move) { return :misplaced(move) }
  :unmoved(check.finding.verdict)
}
