// How a field's codes stand for numbers: GRIB2's section 5.
import ./codes { Range, Width }
import ./refusal { Refusal }

// Offsets in the section. The standard's octet numbers are one higher.
const count_at = 5
const template_at = 9
const precision_at = 11
const reference_at = 11
const binary_scale_at = 15
const decimal_scale_at = 17
const width_at = 19
const simple_size = 21

// Simple packing stores (value * divisor - reference) / step.
data Scale { reference: F64, step: F64, divisor: F64 }

type Encoding = scaled(Scale) | float32 | float64

pub type Packing { pub readonly count: u32, pub readonly width: Width, encoding: Encoding }

pub fn Packing.read(section: [u8]) -> Packing {
  template = section.be16(template_at) else fail Refusal.damaged("section 5 is too short")
  count = count_in(section)
  match template {
    0 if section.size > width_at => {
      width = Width.of(section[width_at])
        else fail Refusal.unsupported("packing in {section[width_at]} bits")
      Packing { count, width, encoding: :scaled(read_scale(section)) }
    }
    4 if section.size > precision_at => match section[precision_at] {
      1 => Packing { count, width: 32, encoding: :float32 }
      2 => Packing { count, width: 64, encoding: :float64 }
      else => fail Refusal.unsupported("a float of neither 32 nor 64 bits")
    }
    0 | 4 => fail Refusal.damaged("section 5 is too short")
    else => fail Refusal.unsupported("packing template 5.{template}")
  }
}

pub fn count_in(section: [u8]) -> u32 { section.load_be32(count_at) }

fn read_scale(section: [u8]) -> Scale {
  Scale {
    reference: F32.from_bits(section.load_be32(reference_at)),
    step: F64(2).powi(signed(section.load_be16(binary_scale_at))),
    divisor: F64(10).powi(signed(section.load_be16(decimal_scale_at))),
  }
}

// GRIB has a sign bit, and not two's complement.
fn signed(stored: u16) -> Int {
  if stored < 0x8000 { stored } else { 0x8000 - Int(stored) }
}

pub fn Packing.number(self, code: u64) -> F64 {
  match @encoding {
    :scaled(scale) => (scale.reference + F64(code) * scale.step) / scale.divisor
    :float32 => F32.from_bits(u32(code))
    :float64 => F64.from_bits(code)
  }
}

pub fn Packing.is_float(self) -> Bool { @encoding is :float32 | :float64 }

// Returns the code of the highest number, which for a float is infinity.
fn Packing.highest(self) -> u64 {
  match @encoding {
    :scaled(_) => if @width == 0 { 0 } else { ~u64(0) >> (64 - @width) }
    :float32 => 0x7f80_0000
    :float64 => 0x7ff0_0000_0000_0000
  }
}

// Returns the codes that aren't NaNs, or none if no code can be one.
pub fn Packing.numbers(self) -> Range? {
  // Without its sign, a NaN is above infinity.
  if @is_float() { Range { mask: @unsigned_bits(), low: 0, span: @highest() } } else { none }
}

// A float's zero has two codes, and this gives the one without a sign.
pub fn Packing.usual_code(self, code: u64) -> u64 {
  if @is_float() and @number(code) == 0.0 { 0 } else { code }
}

// Returns the codes that don't stand for the same number as this one.
pub fn Packing.all_but(self, code: u64) -> Range {
  if @is_float() and @number(code) == 0.0 {
    Range { mask: @unsigned_bits(), low: 1, span: ~u64(1) }
  } else {
    Range { low: code +% 1, span: ~u64(1) }
  }
}

fn Packing.unsigned_bits(self) -> u64 { ~(u64(1) << (@width - 1)) }

// Returns the codes whose numbers are at least some positive one, if there are any. They're a
// range, since the numbers rise with the codes up to the highest.
pub fn Packing.at_least(self, least: F64) -> Range? {
  if not (@number(@highest()) >= least) { return none }
  var low = u64(0), high = @highest()
  while low < high {
    middle = low + (high - low) / 2
    if @number(middle) >= least { high = middle } else { low = middle + 1 }
  }

  Range { low, span: @highest() - low }
}

// Returns a section that packs another number of values in the same way.
pub fn with_count(section: [u8], count: u32) -> List<u8> {
  var changed = copy section
  changed.store_be32(count_at, count)
  changed
}

// Returns simple packing with a compressed field's reference value, scale factors and type of
// values, which every such template begins with.
pub fn simple(compressed: [u8], count: u32, width: Width) -> List<u8> {
  var section = with_count(compressed[..simple_size], count)
  section.store_be32(0, simple_size)
  section.store_be16(template_at, 0)
  section[width_at] = u8(width)
  section
}
