// What the proofs about lowest terms need to know about common divisors.

import big { Integer }

pub spec fn gcd(a: Int, b: Int) -> Int {
  decreases b
  claim if a >= 0 and b >= 0 { result >= 0 and (result == 0) == (a == 0 and b == 0) }

  if b <= 0 { a } else { gcd(b, a % b) }
}

pub spec fn gcd_of(numbers: [Integer]) -> Int {
  last = numbers.last() else return 0
  gcd(gcd_of(numbers[..numbers.size - 1]), last.value())
}

// Whatever divides the same multiple of two numbers divides that multiple of their gcd.
proof fn gcd_is_greatest(a: Int, b: Int, times: Int, divisor: Int) {
  require a >= 0,
    b >= 0,
    times >= 0,
    divisor >= 1,
    a * times % divisor == 0,
    b * times % divisor == 0
  decreases b
  claim gcd(a, b) * times % divisor == 0

  if b > 0 { gcd_is_greatest(b, a % b, times, divisor) }
}

pub proof fn gcd_of_is_greatest(numbers: [Integer], times: Int, divisor: Int) {
  require times >= 0, divisor >= 1
  require every number in numbers {
    number.value() >= 0 and number.value() * times % divisor == 0
  }

  claim gcd_of(numbers) >= 0 and gcd_of(numbers) * times % divisor == 0

  if numbers.last() is some(last) {
    earlier = numbers[..numbers.size - 1]
    gcd_of_is_greatest(earlier, times, divisor)
    gcd_is_greatest(gcd_of(earlier), last.value(), times, divisor)
  }
}
