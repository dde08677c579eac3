// Goes through the input's messages, reading only their headers.
import ./grib { Glimpse, Message }
import ./input { Extent, Reader }

// This usually covers the end of one message, and the next one as far as its bitmap or data.
const block_size = 1024

pub type Messages { at: Size, reader: Reader }

// Takes the input's size.
pub fn Messages.new(size: Size) -> Messages {
  Messages { at: 0, reader: Reader.new(Extent { size }, block_size) }
}

// Returns the next message, or none at the end of the input.
pub fn Messages.next(edit self) -> Message? {
  if @at == @reader.bounds.size { return none }
  size = @next_size()
  if size > @reader.bounds.size - @at { fail grib.cut_short() }
  message = Extent { at: @at, size }
  @at += size
  @read(message)
}

// Returns the size that the next message says it has.
pub fn Messages.next_size(edit self) -> Size {
  grib.message_size(@peek(@at).first_items(@reader.bounds.size - @at))
}

pub fn Messages.read(edit self, message: Extent) -> Message {
  Message.read(message, at => @peek(at))
}

fn Messages.peek(edit self, at: Size) -> Glimpse {
  left = Size.of(@reader.bounds.size - at) else fail grib.cut_short()
  var glimpse: Glimpse = [0; grib.header_size]
  size = min(glimpse.size, left)
  @reader.load(at, size)
  glimpse.copy_from(@reader.bytes(at, size)[..glimpse.size])
  glimpse
}
