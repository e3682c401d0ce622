// The bytes of a store's log: a magic word, a random salt, and then frames of records. The first
// frame is a checkpoint. A frame is
//
//     payload size (8 bytes) | payload checksum (4) | header checksum (4) | payload
//
// The header's checksum also covers the salt and the frame's offset, so that neither an item's text
// nor what's left of an older log can pass for a frame.
import bytes { Bytes }
import crc { crc32c }
import ./database { Record }

const magic = "commute1"
pub const salt_size = 8
const header_size = 16

data Batch { records: List<Record> }

Batch is Bytes { is_saved = true }

pub type Damage = not_a_log | bad_frame(offset: Int)

pub data Contents {
  records: List<Record>,
  salt: List<u8>,
  checkpoint_end: Size,
  size: Size,
  torn_size: Size,  // of an unfinished write at the end, which was left out
}

pub fn encode_start(salt: [u8], take checkpoint: List<Record>) -> List<u8> {
  require salt.size == salt_size

  concat([magic, salt, encode_frame(salt, magic.size + salt_size, checkpoint)])
}

pub fn encode_frame(salt: [u8], offset: Size, take records: List<Record>) -> List<u8> {
  payload = bytes.encode(Batch { records })
  var frame = List<u8>()
  frame.put_le64(u64(payload.size))
  frame.put_le32(crc32c(0, payload))
  frame.put_le32(header_checksum(salt, offset, frame))
  frame.extend(payload)
  frame
}

fn header_checksum(salt: [u8], offset: Size, fields: [u8]) -> u32 {
  crc32c(crc32c(crc32c(0, salt), u64(offset).le_bytes()), fields)
}

// Returns none unless an undamaged header begins at `offset`.
fn payload_size_at(log: [u8], salt: [u8], offset: Size) -> Size? {
  header = try log.slice(offset, offset + header_size)
  if header.le32(12) != header_checksum(salt, offset, header[..12]) { return none }

  size = try Size.of(try header.le64(0))
  if size == 0 { return none }  // At some offsets, zeros have the checksums of an empty frame.
  size
}

// Returns none unless a whole and undamaged frame begins at `offset`.
fn payload_at(log: [u8], salt: [u8], offset: Size) -> [u8]? {
  size = try payload_size_at(log, salt, offset)
  payload = try log[offset + header_size..].slice(0, size)
  if log.le32(offset + 8) == crc32c(0, payload) { payload } else { none }
}

// True if a header shows that more was written after the unreadable frame at `offset`.
fn has_later_write(log: [u8], salt: [u8], offset: Size) -> Bool {
  if payload_size_at(log, salt, offset) is some(size) {
    return offset + header_size + size < log.size
  }

  for later in offset + 1..log.size {
    if payload_size_at(log, salt, later) is not none { return true }
  }

  false
}

pub fn decode(log: [u8]) -> Contents {
  // Zeros after the last frame, which a power cut can leave, are never taken for damage.
  claim if fails Damage.bad_frame(at) {
    at == magic.size + salt_size or any later in at..log.size { log.get(later) != 0 }
  }

  if not log.starts_with(magic) { fail Damage.not_a_log }
  var offset = magic.size + salt_size
  salt = log.slice(magic.size, offset) else fail Damage.not_a_log

  // The checkpoint was saved atomically, so it can't be torn.
  var records = read_frame(log, salt, edit offset) else fail Damage.bad_frame(offset)
  checkpoint_end = offset
  while read_frame(log, salt, edit offset) is some(more) { records.append(more) }

  // Each frame is synced before the next is written, so a crash can only tear the last.
  if has_later_write(log, salt, offset) { fail Damage.bad_frame(offset) }

  Contents { records, salt, checkpoint_end, size: log.size, torn_size: log.size - offset }
}

fn read_frame(log: [u8], salt: [u8], edit offset: Int) -> List<Record>? {
  payload = try payload_at(log, salt, offset)
  batch = bytes.try_decode<Batch>(payload) else fail Damage.bad_frame(offset)
  offset += header_size + payload.size
  batch.records
}

// A frame reads back as the records that it was made of, whatever is around it. This never runs.
pub fn frame_reads_back(salt: [u8], earlier: [u8], records: List<Record>, later: [u8]) -> Bool {
  claim succeeds and result

  frame = encode_frame(salt, earlier.size, records)
  var offset = earlier.size
  read_frame(concat([earlier, frame, later]), salt, edit offset) == records
    and offset == earlier.size + frame.size
}
