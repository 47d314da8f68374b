_ = Digits.of(6, [1]).values.size
_ = Digits.bytes([1]).values.size + Digits.parse(16, "f").base + Digits.spelled("HT", "H").base
_ = draws.Request.range(1, 2)
_ = draws.Request.of(draws.Request.choice([1, 2]).question)
_ = pool.range(1, 20)
_ = pool.choose([1, 2])
_ = pool.flip(1, 2)
_ = pool.draw(draws.Request.flip(1, 2)) catch draws.NeedMore(need) { _ = need.digits(6) }
var results = List<draws.Outcome>(); pool.draw_series([draws.Request.range(1, 2)], edit results)
_ = pool.digits_wanted(draws.Request.range(1, 2), 6)
pool.add_note("A note")
_ = pool.notes()
_ = pool.results()
_ = pool.figures().efficiency()
_ = pool.transcript()
_ = pool.open_raffle(draws.Request.choice([1, 2]))
_ = pool.draw_places(pool.open_raffle(draws.Request.range(1, 5)), 2)
_ = pool.draw_places(1, 1) catch _ {}
_ = pool.digits_wanted_for_place(1, 6) catch _ {}
_ = (pool.winners(1), pool.entrants(1), pool.raffle_count()) catch _ {}
_ = draws.replay("") catch _ {}
