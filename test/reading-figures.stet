// Reads the figures before each of many draws.

import draws { Figures, Pool }
import ./support/rolls { rolled }
import ./support/usage { check_time, cpu_time }

fn read_and_draw(times: Size, sides: Int) -> (List<Int>, Figures) {
  start = cpu_time()
  var pool = Pool.new(), results = List<Int>()
  pool.feed(rolled(times))
  for done in 0..60_000 {
    if pool.figures().results != done { panic("the figures are out of date") }
    results.push(pool.range(1, sides))
  }

  check_time("reading the figures before 60,000 draws of 1 to {sides}", start)
  (results, pool.figures())
}

fn check_twenty_sides() {
  (results, figures) = read_and_draw(20_000, 20)
  if results[..3] + results[59_999..] != [8, 1, 11, 4] { panic("the wrong numbers were drawn") }
  if figures.digits_waiting != 19_675 or figures.rejections != 0 { panic("the counts are wrong") }
  if "{figures}"
      != "310195.500 bits fed = 259315.686 delivered + 0.017 lost + 50879.797 left, 100.00% efficient" {
    panic("the bits are wrong")
  }
}

fn check_six_sides() {
  (results, figures) = read_and_draw(10_000, 6)
  if results != rolled(10_000).values.map(digit => digit + 1) { panic("the rolls differ") }
  if figures.digits_waiting != 0 or figures.bits_lost != 0.0 or figures.bits_left != 0.0 {
    panic("something was lost or left")
  }
}

fn main() {
  check_twenty_sides()
  check_six_sides()
}
