// Runs the program's parts on bytes, in place of files.
import io
import ./align { align, output_size, uncompress }
import ./compressed { Uncompressed }
import ./grib { Field }
import ./input { Extent, InMemory, Input }
import ./mask { Mask }
import ./messages { Messages }
import ./output { BlockSize, Output, Writer }
import ./region { Region }

pub data Collected { bytes: List<u8> = [] }

pub Collected is Output {
  fn write(edit self, at: Size, bytes: [u8]) {
    @bytes.grow_to(at + bytes.size, 0)
    @bytes[at..at + bytes.size].copy_from(bytes)
  }
}

pub fn fields(message: [u8]) -> List<Field> {
  with Input = InMemory { bytes: message } {
    var messages = Messages.new(message.size)
    found = messages.read(Extent { size: message.size }) catch io.Error(_) {
      panic("memory can't fail")
    }

    copy found.fields(_ => true)
  }
}

pub fn part(message: [u8], extent: Extent) -> [u8] { message[extent.at..extent.end()] }

pub fn read_mask(message: [u8]) -> Mask {
  with Input = InMemory { bytes: message } {
    Mask.read(message.size) catch io.Error(_) { panic("memory can't fail") }
  }
}

pub data Aligned { message: List<u8>, is_confirmed: Bool }

// Aligns a message's first field. The blocks are small, so that even a small field takes several.
pub fn aligned(message: [u8], land: Mask, area: Region, block_size: BlockSize = 50) -> Aligned {
  Uncompressed { field, source } = with Input = InMemory { bytes: message } {
    uncompress(fields(message)[0], land.lattice) catch io.Error(_) { panic("memory can't fail") }
  }

  var file = Collected {}
  done = with Input = InMemory { bytes: message }, Input = source, Output = edit file {
    var out = Writer.new(0, block_size)
    {
      added = align(field, land, area, edit out)
      out.finish()
      added
    } catch io.Error(_) {
      panic("memory can't fail")
    }
  }

  reserved = with Input = InMemory { bytes: message }, Input = source {
    output_size(field, land.lattice, area) catch _ { panic("it was just aligned") }
  }

  expect done.size == file.bytes.size and done.size == reserved
  Aligned { message: file.bytes, is_confirmed: done.is_confirmed }
}
