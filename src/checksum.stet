// Wraps a record's JSON with a checksum, as {"crc32":"0123abcd","history":…}, since a flipped bit
// often leaves JSON that reads perfectly well. The memory's records are wrapped just as the
// history's are, so their JSON is under the name "history" too.
import codec
import crc

const opening: [u8] = `{"crc32":"`
const middle: [u8] = `","history":`
const digits_end = opening.size + 8
const body_start = digits_end + middle.size

// The first release saved the history by itself, and it always began like this.
const bare_opening: [u8] = `{"entries":`

fn digits(body: [u8]) -> Text { codec.hex(crc.crc32(0, body).be_bytes()) }

spec fn digits_of(body: [u8]) -> [u8] { codec.hex_of(big_endian_bytes(crc.crc32_of(0, body), 4)) }

pub spec fn wraps(saved: [u8], body: [u8]) -> Bool {
  saved == opening + digits_of(body) + middle + body + ['}']
}

pub fn wrap(body: [u8]) -> List<u8> {
  claim wraps(result, body)

  concat([opening, digits(body), middle, body, "}"])
}

pub fn is_missing_from(saved: [u8]) -> Bool { saved.starts_with(bare_opening) }

// Returns the record's JSON, or none if it's damaged.
pub fn unwrap(saved: [u8]) -> [u8]? {
  claim if result is some(body) {
    wraps(saved, body) or (is_missing_from(saved) and body == saved)
  }

  claim every body: List<u8> {
    if wraps(saved, body) { result == body }
  }

  if is_missing_from(saved) { return saved }
  if saved.size <= body_start { return none }
  body = saved[body_start..saved.size - 1]
  is_intact = saved[..opening.size] == opening
    and saved[opening.size..digits_end] == digits(body).bytes
    and saved[digits_end..body_start] == middle
    and saved[saved.size - 1] == '}'
  if is_intact { body } else { none }
}

// A change to any one byte of the file is noticed.
pub proof fn damage_is_noticed(body: [u8], saved: [u8], damaged: [u8], at: Size, byte: u8) {
  require wraps(saved, body) and at < saved.size and byte != saved[at]
  require damaged == saved.with_item_at(at, byte)
  claim unwrap(damaged) is none

  if body_start <= at < saved.size - 1 {
    altered = body.with_item_at(at - body_start, byte)

    // The checksum of the altered body differs from the one that was saved.
    crc.crc32_shows_change(0, body, at - body_start, byte)
    prove damaged[body_start..damaged.size - 1] == altered
    prove damaged[opening.size..digits_end] == digits_of(body)
    digits_differ(body, altered)
  }
}

proof fn digits_differ(first: [u8], second: [u8]) {
  require crc.crc32_of(0, first) != crc.crc32_of(0, second)
  claim digits_of(first) != digits_of(second)

  first_bytes = big_endian_bytes(crc.crc32_of(0, first), 4)
  second_bytes = big_endian_bytes(crc.crc32_of(0, second), 4)
  prove big_endian(first_bytes) == crc.crc32_of(0, first)
  prove big_endian(second_bytes) == crc.crc32_of(0, second)
  prove codec.hex_decoded(digits_of(first)) == some(first_bytes)
  prove codec.hex_decoded(digits_of(second)) == some(second_bytes)
}

expect wrap("123456789") == `{"crc32":"cbf43926","history":123456789}`.bytes
