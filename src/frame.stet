// A frame is how every file here holds a value: a size, a checksum and then the payload.
//
// A checksum starts from a seed that says where the frame belongs. So a frame that's intact, but in
// the wrong place, doesn't pass.
must not panic

import crc

pub const header_size = 12

pub data Frame { payload: [u8], checksum: u32 }

fn checksum_of(size: u64, payload: [u8], seed: u32) -> u32 {
  crc.crc32c(crc.crc32c(seed, size.le_bytes()), payload)
}

// Appends a frame, and returns its checksum.
pub fn put(edit out: List<u8>, payload: [u8], seed: u32) -> u32 {
  checksum = checksum_of(u64(payload.size), payload, seed)
  out.put_le64(u64(payload.size))
  out.put_le32(checksum)
  out.extend(payload)
  checksum
}

// Returns the frame that `data` starts with, or none if it's cut short or damaged.
pub fn first(data: [u8], seed: u32) -> Frame? {
  size = try data.le64(0)
  checksum = try data.le32(8)
  rest = try data.slice(header_size, data.size)
  payload = try rest.slice(0, try Int.of(size))
  if checksum != checksum_of(size, payload, seed) { return none }
  Frame { payload, checksum }
}
