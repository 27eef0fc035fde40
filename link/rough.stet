// A rough version that's waiting for the radio.
import ../codec/stream
import ../window_id { WindowId }
import ./packet { Offset }

// It has its own copy of the stream's start, so that it's sent even if the store evicts its window,
// or never held it.
pub data Rough { id: WindowId, bytes: List<u8>, sent: Offset = 0 }
  where sent < bytes.size <= stream.max_size
