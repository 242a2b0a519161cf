import ./helpers { trace_of }

test "timers take one word if the latest deadline and the largest slack fit in it together" {
  expect trace_of("0 set a {(1 << 44) - 1} 0\n0 set b 0 {(1 << 20) - 1}").narrow_layout()
    is not none
  expect trace_of("0 set a {1 << 44} 0\n0 set b 0 {(1 << 20) - 1}").narrow_layout() is none
  expect trace_of("0 set a 0 {1 << 20}\n0 set b {(1 << 44) - 1} 0").narrow_layout() is none
}
