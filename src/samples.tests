// Builds GRIB2 for the tests, straight from the standard and with none of the program's code.

// A grid's description. By default it has points every 30 degrees, and counts in whole degrees.
pub data Header {
  columns: Int = 12,
  rows: Int = 7,
  first: (Int, Int) = (90, 0),  // A latitude and a longitude.
  last: (Int, Int) = (-90, 330),
  spacing: Int? = 30,
  mode: u8 = 0,
  template: u8 = 0,
  scale: Int = 1_000_000,  // What the angles above are multiplied by.
  unit: (u32, u32) = (0, 0xffff_ffff),
}

fn section(number: u8, body: [u8]) -> List<u8> {
  concat([u32(5 + body.size).be_bytes(), [number], body])
}

fn Header.angle(self, value: Int) -> [u8; 4] {
  u32(value.abs() * @scale + if value < 0 { 1 << 31 } else { 0 }).be_bytes()
}

pub fn Header.section(self) -> List<u8> {
  spacing = if @spacing is some(step) { @angle(step) } else { [u8(255); 4] }
  flags: u8 = if @spacing is none { 0 } else { 0x30 }
  section(3, concat([
    [0],
    u32(@columns * @rows).be_bytes(),
    [0, 0, 0, @template, 6],
    [u8(255); 15],
    u32(@columns).be_bytes(),
    u32(@rows).be_bytes(),
    @unit.0.be_bytes(),
    @unit.1.be_bytes(),
    @angle(@first.0),
    @angle(@first.1),
    [flags],
    @angle(@last.0),
    @angle(@last.1),
    spacing,
    spacing,
    [@mode],
  ]))
}
