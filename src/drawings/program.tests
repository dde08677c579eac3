// Gives a drawing to the program, and reads its report as a user would.
import ../memory
import ../refusal { Refusal }
import ../region
import ../samples { Order, Sample }
import ./drawing { Drawing }

pub type Outcome = confirmed | unconfirmed | held_back(Text) | refused

pub fn outcome(drawn: Drawing, described: Order) -> Outcome {
  outcome_of(drawn, drawn.stored(drawn.order), described)
}

// For another field on the same mask.
pub fn outcome_of(drawn: Drawing, field: Sample, described: Order) -> Outcome {
  mask = memory.read_mask(Order {}.sample((y, x) => u64(Int(drawn.land.has(y, x)))).message())
  message = Sample { ..field, header: described.header() }.message()
  aligned = memory.aligned(message, mask, region.world) catch Refusal(refusal) {
    return if refusal is :wrong_orientation(report) { :held_back(report) } else { :refused }
  }

  if aligned.is_confirmed { :confirmed } else { :unconfirmed }
}

// Returns the description that a report asks for.
pub fn relabeled(described: Order, report: Str) -> Order {
  words = report.words().list()
  [_, _, _, _, _, latitude, longitude, ..] = words else panic("it names a start")
  mode_text = words[(words.find("mode") else panic("it names a mode")) + 1].trim_suffix(").")
  mode = u8(mode_text.to_int() else panic("that's a mode"))
  height = if (mode & 0x40) == 0 { 0 } else { described.north - described.south }
  Order { ..described.with_north(degrees(latitude) + height), mode, start: degrees(longitude) }
}

fn degrees(angle: Str) -> Int {
  size = angle[..angle.size - 1].to_int() else panic("that's an angle")
  if angle.ends_with("W") or angle.ends_with("S") { -size } else { size }
}
