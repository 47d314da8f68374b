// Why a lineup's factor is the greatest common divisor of its weights.

part of lineup

pub proof fn Lineup.factor_divides_weights(self) {
  claim every weight in @weights() { divides(@factor.value(), weight) }

  if @parts is :halves(left, right) {
    left.factor_divides_weights()
    right.factor_divides_weights()

    // The factor divides the left half's factor, which divides its weights.
    prove every weight in left.weights() { divides(@factor.value(), weight) } by {
      divisors_carry_over(@factor.value(), left.factor.value(), weight)
    }

    // The same goes for the right half.
    prove every weight in right.weights() { divides(@factor.value(), weight) } by {
      divisors_carry_over(@factor.value(), right.factor.value(), weight)
    }
  }
}

pub proof fn Lineup.factor_divides_sums(self, position: Int) {
  require 0 <= position <= @count.value(), @factor.value() >= 1
  decreases position
  claim @weight_before(position) % @factor.value() == 0

  if position > 0 {
    @factor_divides_weights()
    @factor_divides_sums(position - 1)
    prove @weight_before(position) == @weight_before(position - 1) + @weights()[position - 1]
  }
}

// Whatever divides the same multiple of each weight divides that multiple of the factor.
pub proof fn Lineup.factor_is_greatest(self, times: Int, divisor: Int) {
  require times >= 0, divisor >= 1, @has_int_weights()
  require every weight in @weights() { weight * times % divisor == 0 }
  claim @factor.value() <= Int.max_value() and @factor.value() * times % divisor == 0

  match @parts {
    :run(_) => prove @weights()[0] == @factor.value()
    :halves(left, right) => {
      left.factor_is_greatest(times, divisor)
      right.factor_is_greatest(times, divisor)
      gcd_is_greatest(left.factor.value(), right.factor.value(), times, divisor)
    }
  }
}
