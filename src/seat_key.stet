// The secret with which a player takes their seat back.
import clock

const radix = 36  // a-z and 0-9
const key_size = 12
const key_count = radix.pow(key_size)

// It's kept as a number, so the time that a comparison takes can't tell how close a guess was.
pub type SeatKey { number: Int }

// Each key comes straight from the system. One that was drawn from a seed could give away the
// puzzle, or the other keys.
pub fn draw() -> SeatKey {
  claim clock.random_id(4_738_381_338_321_616_896) returned result.number  // 36 to the 12th

  SeatKey { number: clock.random_id(key_count) }
}

pub fn parse(word: Str) -> SeatKey? {
  if word.size != key_size { return none }
  SeatKey { number: try word.bytes.parse_digits(radix) }
}

pub fn SeatKey.word(self) -> Text { @number.to_radix(radix, key_size) }
