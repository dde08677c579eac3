// The files that the command's tests share, and ways to build and take apart others.
import server/scenarios { read_file_bytes }
import ../plain
import ../region
import ../samples { Header, Order, label, land_label, section }

// test/README.md says what each of these files holds.
pub const compressed_files = embed "../../test/compressed/"
pub const misjudged_files = embed "../../test/misjudged/"
pub const only_files = embed "../../test/only/"
pub const left_out_files = embed "../../test/left-out/"
pub const odd_files = embed "../../test/oddities/"

// It runs north and west from 40E, winds back and forth, and repeats its edge.
pub const twisted = Order { mode: 0xd0, start: 40, repeats_edge: true }

// One has a value everywhere, and the other only on land.
pub fn two_fields(order: Order) -> List<u8> {
  order.sample(label).message() + order.sample(land_label).message()
}

// Returns a sample's sections 4 to 7.
pub fn own_sections(message: [u8], product: [u8] = "what it measures") -> List<u8> {
  (_, some(rest)) = message.cut_bytes(section(4, "what it measures")) else panic("it has one")
  concat([section(4, product), rest[..rest.size - 4]])
}

// One message with a section 2, for these fields' own sections.
pub fn on_grid(header: Header, fields: [u8]) -> List<u8> {
  sections =
    concat([section(1, "who made it when"), section(2, "for the maker"), header.section(), fields])
  concat(["GRIB", [0, 0, 0, 2], u64(20 + sections.size).be_bytes(), sections, "7777"])
}

pub fn messages_in(path: Str) -> List<List<u8>> {
  file = read_file_bytes(path) else panic("it was written")
  var messages = List<List<u8>>(), at = 0
  while at < file.size {
    message = file[at..at + Int(file.load_be64(at + 8))]
    messages.push(copy message)
    at += message.size
  }

  messages
}

// Takes the numbers of the messages, from 1.
pub fn picked(path: Str, numbers: [Int]) -> List<u8> {
  messages = messages_in(path)
  numbers.flat_map(number => messages[number - 1])
}

// Returns what the plain version makes of a file of one field, for the whole world.
pub fn plainly_aligned(path: Str, mask_path: Str) -> List<u8> {
  plain.align(picked(path, [1]), plain.Mask.read(picked(mask_path, [1])), region.world).message
}
