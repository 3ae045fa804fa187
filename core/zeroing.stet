// Sets bytes to zero without taking memory from the system.
//
// The system supplies a page of memory only when it's first written to. Until then, the page reads
// as zeros. So simply filling a partly drawn frame would have the system supply all the rest of it,
// which takes longer than a picture. But a byte that isn't zero must have been written, so it's
// safe to write anywhere on that byte's system page.

// The system's pages have at least this many bytes.
const system_page_size = 4096

// Goes through the bytes in pieces of a system page's size. In each, it fills from the first byte
// that isn't zero to the last one, and leaves the zeros on either side alone.
//
// It can't fill the whole piece, because nothing says where the system's pages start. A piece may
// lie across two of them, of which only one was ever written to:
//
//   the system's pages   |    never written    |       written       |
//   the piece                       |0 0 0 0 0 0 0 7 0 0 7 0|
//   what's filled                                  ^^^^^^^
//
// It never lies across three, though. So each byte that's filled is on the same system page as that
// first byte or that last one.
pub fn wipe_bytes(edit bytes: [u8]) {
  claim every byte in bytes { byte == 0 }

  for start in 0..bytes.size by system_page_size {
    edit piece = bytes[start..min(start + system_page_size, bytes.size)]

    // Reading it straight through first is quicker than missing the cache in the two searches.
    if is_all_zeros(piece) { continue }
    edit rest = piece[leading_zeros(piece)..]
    drawn = rest.size - trailing_zeros(rest)
    rest[..drawn].fill(0)
  }
}

// Zeros are passed over in large blocks at first, and then in smaller ones.
const block_sizes = [256, 16, 1]

fn leading_zeros(bytes: [u8]) -> Size {
  claim result <= bytes.size and every byte in bytes[..result] { byte == 0 }
  claim result == bytes.size or bytes[result] != 0

  var at = 0
  for size in block_sizes {
    while at + size <= bytes.size and is_all_zeros(bytes[at..at + size]) { at += size }
  }

  at
}

fn trailing_zeros(bytes: [u8]) -> Size {
  claim result <= bytes.size and every byte in bytes[bytes.size - result..] { byte == 0 }
  claim result == bytes.size or bytes[bytes.size - result - 1] != 0

  var end = bytes.size
  for size in block_sizes {
    while end >= size and is_all_zeros(bytes[end - size..end]) { end -= size }
  }

  bytes.size - end
}

// This has no early exit, so that it's compiled to vector instructions.
fn is_all_zeros(bytes: [u8]) -> Bool {
  claim result == every byte in bytes { byte == 0 }

  var bits = u8(0)
  for byte in bytes { bits |= byte }
  bits == 0
}
