// Runs the program's parts on bytes, in place of files.
import io
import ./align { Aligned, align }
import ./grib { Field }
import ./input { Extent, InMemory, Input }
import ./mask { Mask }
import ./messages { Messages }
import ./output { Output }
import ./region { Region }

pub data Collected { bytes: List<u8> = [] }

pub Collected is Output {
  fn write(edit self, at: Size, bytes: [u8]) {
    @bytes.grow_to(at + bytes.size, 0)
    @bytes[at..at + bytes.size].copy_from(bytes)
  }
}

pub fn fields(message: [u8]) -> List<Field> {
  with Input = InMemory { bytes: message } {
    var messages = Messages.new(message.size)
    messages.fields(Extent { size: message.size }) catch io.Error(_) { panic("memory can't fail") }
  }
}

pub fn part(message: [u8], extent: Extent) -> [u8] { message[extent.at..extent.end()] }

pub fn read_mask(message: [u8]) -> Mask {
  with Input = InMemory { bytes: message } {
    Mask.read(message.size) catch io.Error(_) { panic("memory can't fail") }
  }
}

// Aligns one of a message's fields.
pub fn aligned(message: [u8], land: Mask, area: Region, index: Int = 0) -> Aligned {
  with Input = InMemory { bytes: message } {
    align(fields(message)[index], land, area) catch io.Error(_) { panic("memory can't fail") }
  }
}
