// Draws the same numbers as Python's `random.Random(seed)`. The surveyed ladder was first shaken
// with that, and its inset is only hard for certain shakings, so another generator wouldn't do.

const size = 624

pub type Twister { state: List<u32>, at: Size }

pub fn Twister.new(seed: u32) -> Twister {
  var state: List<u32> = [19650218]
  for at in 1..size { state.push(mixed(state[at - 1]) *% 1812433253 +% u32(at)) }

  var at = 1
  for step in 0..2 * size - 1 {
    state[at] = if step < size {
      (state[at] ^ (mixed(state[at - 1]) *% 1664525)) +% seed
    } else {
      (state[at] ^ (mixed(state[at - 1]) *% 1566083941)) -% u32(at)
    }

    at += 1
    if at == size { (state[0], at) = (state[size - 1], 1) }
  }

  state[0] = 0x80000000
  Twister { state, at: 0 }
}

fn mixed(word: u32) -> u32 { word ^ (word >> 30) }

fn Twister.next(edit self) -> u32 {
  joined = (@state[@at] & 0x80000000) | (@state[(@at + 1) % size] & 0x7fffffff)
  var word = @state[(@at + 397) % size] ^ (joined >> 1) ^ ((joined & 1) * 0x9908b0df)
  @state[@at] = word
  @at = (@at + 1) % size

  word ^= word >> 11
  word ^= (word <<% 7) & 0x9d2c5680
  word ^= (word <<% 15) & 0xefc60000
  word ^ (word >> 18)
}

pub fn Twister.uniform(edit self, low: F64, high: F64) -> F64 {
  upper = Int(@next() >> 5)
  lower = Int(@next() >> 6)
  low + (high - low) * F64((upper << 26) + lower).ldexp(-53)
}

test "it draws what Python does" {
  var twister = Twister.new(1)
  draws = List.filled_by(1000, _ => twister.uniform(-0.003, 0.003))
  expect (draws[0], draws[999]) == (-0.0021938145353255925, 0.0012375692835308316)
}
