// Frames the program's own records, so that a damaged one is never believed.
import xxh

const magic = "parity1\n"

pub fn frame(body: [u8]) -> List<u8> { concat([magic, xxh.xxh64(body).le_bytes(), body]) }

pub fn unframe(framed: [u8]) -> [u8]? {
  rest = try framed.strip_prefix(magic)
  checksum = try rest.le64(0)
  if checksum == xxh.xxh64(rest[8..]) { rest[8..] } else { none }
}

test "a record reads back, unless it's cut short or changed" (body: List<u8>, position: u16) {
  var framed = frame(body)
  expect unframe(framed) == body[..]

  at = Int(position) % framed.size
  expect unframe(framed[..at]) is none
  framed[at] ^= 1
  expect unframe(framed) is none
}
