// Division and common divisors, and what the proofs about lowest terms need to know about them.
//
// A `proved require` here could break callers' releases, so a function's conditions are in a
// `claim if`. See "Why the helpers avoid `proved require`" in CONTRIBUTING.md.

import big { Division, Integer }

// The library's gcd is many times faster than Euclid's on long numbers, but it isn't proved.
pub fn greatest_common_divisor(a: Integer, b: Integer) -> Integer {
  claim if a.value() >= 0 and b.value() >= 0 { result.value() >= 0 }
  claim if 0 <= a.value() <= Int.max_value() and 0 <= b.value() <= Int.max_value() {
    result.value() == gcd(a.value(), b.value()) <= Int.max_value()
  }

  if a.to_int() is some(x) and b.to_int() is some(y) { return Integer.from_int(euclid(x, y)) }

  a.magnitude.gcd(b.magnitude).to_integer()
}

// The same, for a caller that won't go on to divide both numbers by it.
pub fn checked_gcd(a: Integer, b: Integer) -> Integer {
  claim if a.value() >= 0 and b.value() >= 0 { is_gcd(result.value(), a.value(), b.value()) }

  divisor = greatest_common_divisor(a, b)
  if not a.is_zero() { _ = divide_exactly(a, divisor) }
  if not b.is_zero() { _ = divide_exactly(b, divisor) }
  divisor
}

fn euclid(a: Int, b: Int) -> Int {
  claim if a >= 0 and b >= 0 { result == gcd(a, b) }

  var divisor = a, rest = b
  while rest > 0 {
    // Each step keeps the pair's gcd.
    invariant if a >= 0 and b >= 0 {
      divisor >= 0 and rest >= 0 and gcd(divisor, rest) == gcd(a, b)
    }

    (divisor, rest) = (rest, divisor % rest)
  }

  divisor
}

pub fn divide(number: Integer, divisor: Integer) -> Division {
  claim if number.value() >= 0 and divisor.value() >= 1 {
    result.quotient.value() == number.value() / divisor.value()
      and result.remainder.value() == number.value() % divisor.value()
  }

  number.div_rem_floor(divisor) else panic("the divisor is at least 1")
}

// The library's gcd isn't proved, so what the odds rely on is checked here.
pub fn divide_exactly(weight: Integer, factor: Integer) -> Integer {
  claim result.value() * factor.value() == weight.value()

  division = weight.div_rem_floor(factor) else panic("a common factor isn't 0")
  if not division.remainder.is_zero() { panic("a common factor divides every weight") }
  division.quotient
}

// The claims are written in terms of these definitions.

pub spec fn gcd(a: Int, b: Int) -> Int {
  decreases b
  claim if a >= 0 and b >= 0 { result >= 0 and (result == 0) == (a == 0 and b == 0) }

  if b <= 0 { a } else { gcd(b, a % b) }
}

// That it's the greatest is only known for numbers that fit in an Int.
pub spec fn is_gcd(divisor: Int, a: Int, b: Int) -> Bool {
  divisor >= 0
    and divides(divisor, a)
    and divides(divisor, b)
    and if a <= Int.max_value() and b <= Int.max_value() {
      divisor == gcd(a, b) <= Int.max_value()
    } else {
      true
    }
}

pub spec fn divides(divisor: Int, number: Int) -> Bool {
  if divisor == 0 { number == 0 } else { number % divisor == 0 }
}

pub proof fn divisors_carry_over(a: Int, b: Int, c: Int) {
  require a >= 0, b >= 0, c >= 0, divides(a, b), divides(b, c)
  claim divides(a, c)
}

pub spec fn gcd_of(numbers: [Integer]) -> Int {
  last = numbers.last() else return 0
  gcd(gcd_of(numbers[..numbers.size - 1]), last.value())
}

// Whatever divides the same multiple of two numbers divides that multiple of their gcd.
pub proof fn gcd_is_greatest(a: Int, b: Int, times: Int, divisor: Int) {
  require a >= 0,
    b >= 0,
    times >= 0,
    divisor >= 1,
    a * times % divisor == 0,
    b * times % divisor == 0
  decreases b
  claim gcd(a, b) * times % divisor == 0

  if b > 0 { gcd_is_greatest(b, a % b, times, divisor) }
}

pub proof fn gcd_of_is_greatest(numbers: [Integer], times: Int, divisor: Int) {
  require times >= 0, divisor >= 1
  require every number in numbers {
    number.value() >= 0 and number.value() * times % divisor == 0
  }

  claim gcd_of(numbers) >= 0 and gcd_of(numbers) * times % divisor == 0

  if numbers.last() is some(last) {
    earlier = numbers[..numbers.size - 1]
    gcd_of_is_greatest(earlier, times, divisor)
    gcd_is_greatest(gcd_of(earlier), last.value(), times, divisor)
  }
}
