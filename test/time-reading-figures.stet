// Reads the figures before each of many draws, and in pools that have grown in each possible way.

import draws { Digits, Figures, Pool, Request }
import ./support/shorthands { pool_with, six_rolls }
import ./support/usage { check_time, cpu_time }

fn read_and_draw(times: Size, sides: Int) -> (List<Int>, Figures) {
  start = cpu_time()
  var pool = pool_with(six_rolls(times)), results = List<Int>()
  for done in 0..60_000 {
    if pool.figures().results != done { panic("the figures are out of date") }
    results.push(pool.range(1, sides))
  }

  check_time("reading the figures before 60,000 draws of 1 to {sides}", start)
  (results, pool.figures())
}

fn check_twenty_sides() {
  (results, figures) = read_and_draw(20_000, 20)
  if results[..3] + results[59_999..] != [8, 1, 11, 4] { panic("the wrong numbers were drawn") }
  if figures.digits_waiting != 19_675 or figures.rejections != 0 { panic("the counts are wrong") }
  expected =
    "310195.500 bits fed = 259315.686 delivered + 0.017 lost + 50879.797 left, 100.00% efficient"
  if "{figures}" != expected { panic("the bits are wrong") }
}

fn check_six_sides() {
  (results, figures) = read_and_draw(10_000, 6)
  if results != six_rolls(10_000).values.map(digit => digit + 1) { panic("the rolls differ") }
  if figures.digits_waiting != 0 or figures.bits_lost != 0.0 or figures.bits_left != 0.0 {
    panic("something was lost or left")
  }
}

type Growth = one_feed | feeds_of_many_bases | results | rejections | raffles | places | notes

fn grown(growth: Growth, size: Size) -> Pool {
  var pool = Pool.new(headroom: 1)
  match growth {
    :one_feed => pool.feed(six_rolls(size))
    :feeds_of_many_bases => for extra in 0..size { pool.feed(Digits.of(2 + extra, [1])) }
    :results => for _ in 0..size { _ = pool.range(1, 1) }
    :rejections => {
      pool.feed(Digits.of(3, List.filled(size, 2)))
      _ = pool.flip(1, 2) catch _ {}
    }
    :raffles => for _ in 0..size { _ = pool.open_raffle(Request.range(1, 2)) }
    :places => {
      pool.feed(six_rolls(2 * size))
      _ = pool.draw_places(pool.open_raffle(Request.range(1, size)), size)
    }
    :notes => for _ in 0..size { pool.add_note("A note") }
  }

  pool
}

// The pool changes between readings, so that none can be left out.
fn time_to_read(take pool: Pool) -> Duration {
  start = cpu_time()
  for _ in 0..2000 {
    pool.feed(Digits.of(2, [1]))
    if pool.figures().bits_left < 1.0 { panic("the figures are out of date") }
  }

  cpu_time() - start
}

fn check_each_growth() {
  for growth in Growth.all {
    (small, large) = (time_to_read(grown(growth, 10)), time_to_read(grown(growth, 100_000)))
    Console.print("{growth}: {small} if there are few, and {large} if there are many")
    if large > small * 5 + 50ms { panic("the figures take longer in a large pool") }
  }
}

fn main() {
  check_each_growth()
  check_twenty_sides()
  check_six_sides()
}
