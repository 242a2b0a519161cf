import ./helpers { trace_of }

test "timers take one word if the latest deadline and the largest slack fit in it together" {
  expect trace_of("0 set a {(1 << 44) - 1} 0\n0 set b 0 {(1 << 20) - 1}").narrow_layout()
    is not none
  expect trace_of("0 set a {1 << 44} 0\n0 set b 0 {(1 << 20) - 1}").narrow_layout() is none
  expect trace_of("0 set a 0 {1 << 20}\n0 set b {(1 << 44) - 1} 0").narrow_layout() is none
}

test "a late timer's window opens when it's set, and ends where it would have" {
  last = u64.max_value()
  trace = trace_of("10 set a 10 5\n11 set b 10 5\n15 set c 10 5\n{last} set d 0 {last}")
  expect trace.timers.map(timer => (timer.deadline, timer.latest()))
    == [(10, 15), (11, 15), (15, 15), (last, last)]
  expect List.filled_by(4, i => trace.as_given(i))
    == List.filled(3, Timer { deadline: 10, slack: 5 }) + [Timer { deadline: 0, slack: last }]
}

test "the layout has room for the time that a late timer was set" {
  expect trace_of("{(1 << 44) - 1} set a {(1 << 44) - 2} {1 << 20}").narrow_layout() is not none
  expect trace_of("{1 << 44} set a {(1 << 44) - 1} {1 << 20}").narrow_layout() is none
}

test "the layout needs no room for a missed set" {
  expect trace_of("0 set a 1 1\n{1 << 62} set b {1 << 60} {1 << 60}").narrow_layout() is not none
}
