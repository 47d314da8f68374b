// A list of weights in a form that's quick to look up and compare.
//
// A prepared request is looked up at each of its draws, and that mustn't take a step for each
// weight. So the hash is worked out just once, and the weights are in one flat list, which `==`
// doesn't read if both sides share it.

import big { Integer }
import splitmix

pub type PackedWeights { pub readonly hash: u64, words: List<u64> }

const long_mark: u64 = 1 << 63  // This is above every Int.

pub fn PackedWeights.of(weights: [Integer]) -> PackedWeights {
  claim result.holds(weights)

  var words = List<u64>(), hash: u64 = 0
  words.reserve(weights.size)
  for weight in weights {
    if weight.to_int() is some(short) and short >= 0 {
      words.push(u64(short))
    } else {
      words.extend(weight.magnitude.limbs)
      words.push(long_mark + u64(weight.magnitude.limbs.size))
    }
  }

  for word in words { hash = splitmix.mix(hash +% splitmix.increment +% word) }
  PackedWeights { hash, words }
}

// The claims are written in terms of these definitions.

pub spec fn PackedWeights.holds(self, weights: [Integer]) -> Bool { @words == packing_of(weights) }

// A weight that fits in an Int is one word. Any other is its limbs, and then how many those were.
spec fn packing_of(weights: [Integer]) -> [u64] {
  last = weights.last() else return []
  earlier = packing_of(weights[..weights.size - 1])
  if 0 <= last.value() <= Int.max_value() { return earlier + [u64(last.value())] }
  earlier + last.magnitude.limbs + [u64(long_mark + last.magnitude.limbs.size)]
}

pub proof fn packing_is_one_to_one(a: [Integer], b: [Integer]) {
  require every weight in a + b { weight.value() >= 0 }
  claim if packing_of(a) == packing_of(b) { a == b }

  if packing_of(a) == packing_of(b) and a.last() is some(a_last) and b.last() is some(b_last) {
    (a_start, b_start) = (a[..a.size - 1], b[..b.size - 1])
    a_last.equals_by_value(b_last)
    packing_is_one_to_one(a_start, b_start)
  }
}
