// Everything on disk begins with a checksum of the rest.
import crc

pub const checksum_size = 4

// The files don't hold what the engine wrote.
pub data Damaged { problem: Text }

// The checksum also covers `identity`, which says where the bytes belong and isn't stored. So a
// page that's intact, but isn't the one that a link meant, counts as damaged too.
fn checksum(identity: [Int], body: [u8]) -> u32 {
  var sum = u32(0)
  for number in identity { sum = crc.crc32c(sum, u64(number).le_bytes()) }
  crc.crc32c(sum, body)
}

pub fn wrap(identity: [Int], body: [u8]) -> List<u8> {
  claim unwrap(identity, result) == body

  concat([checksum(identity, body).le_bytes(), body])
}

pub fn unwrap(identity: [Int], stored: [u8]) -> [u8]? {
  sum = try stored.le32(0)
  body = stored[checksum_size..]
  if sum == checksum(identity, body) { body } else { none }
}
