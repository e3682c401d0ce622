const salt = "12345678"
const records: List<Record> = [:created("a", :set), :committed("ann"), :aborted("bob")]

// Returns a log with one frame for each of the first records.
fn log_of(frame_count: Int) -> List<u8> {
  var log = encode_start(salt, [records[0]])
  for record in records[1..frame_count] { log.append(encode_frame(salt, log.size, [record])) }
  log
}

test "a log that's cut short keeps its whole frames, unless the checkpoint is cut" {
  size = each(0..=log_of(3).size)
  log = log_of(3)
  whole = [1, 2, 3].count(frame_count => log_of(frame_count).size <= size)
  if whole == 0 {
    expect decode(log[..size]) fails
  } else {
    contents = decode(log[..size])
    expect contents.records == records[..whole]
    expect contents.torn_size == size - log_of(whole).size
    expect contents.checkpoint_end == log_of(1).size
  }
}

test "a changed byte is damage, or in the last frame a torn write" {
  var log = log_of(3)
  at = each(0..log.size)
  log[at] ^= each(1, 0x80)
  if at < log_of(2).size {
    expect decode(log) fails
  } else {
    expect decode(log).records == records[..2] and decode(log).torn_size > 0
  }
}

test "a frame from another log or another place isn't read" {
  start = log_of(1)
  stale = each(encode_frame("87654321", start.size, records), encode_frame(salt, 0, records))
  expect decode(start + stale).records == records[..1]
}

test "any records read back" (first: List<Record>, second: List<Record>) {
  start = encode_start(salt, first)
  expect decode(start + encode_frame(salt, start.size, second)).records == first + second
}

test "zeros in place of the last write are a torn write, even where their checksum is right" {
  // Every salt has an offset in the first 4 GiB where that's so.
  unlucky = concat(["salt", [0xd1, 0x01, 0x70, 0xf6]])
  expect header_checksum(unlucky, 1000, [0; 12]) == 0

  var log = encode_start(unlucky, records)
  log.grow_by(4096, 0)
  expect decode(log).records == records and decode(log).torn_size == 4096
}

test "a torn write doesn't hide damage to the frame before it" {
  var log = log_of(3)
  log.pop()
  log[each(log_of(1).size..log_of(2).size)] ^= 1
  expect decode(log) fails Damage.bad_frame(_)
}

test "any damage to the last write is dropped, and any before it is refused if a header is left" {
  original = log_of(3)
  (middle, last) = (log_of(1).size, log_of(2).size)
  filler: u8 = each(0, 0xff)
  size = each(last + 1..=original.size)
  for from in middle..size {
    var log = copy original[..size]
    for at in from..size {
      log[at] = filler
      if log == original { continue }

      has_header = [middle, last].any(start => {
        log[start..].starts_with(original[start..start + header_size])
      })

      if log[..last] == original[..last] {
        expect decode(log).records == records[..2] and decode(log).torn_size == size - last
      } else if has_header {
        expect decode(log) fails Damage.bad_frame(_)
      } else {
        // One torn write could have left these same bytes.
        expect decode(log).records == records[..1] and decode(log).torn_size == size - middle
      }
    }
  }
}
