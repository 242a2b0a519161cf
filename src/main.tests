// The whole command, on generated loads. main_traces.tests runs it on traces, and options.tests has
// its refusals and its help.
import server/scenarios { run_command }
import ./command_helpers { expect_output, with_tool }

test "the report has a row for each load" with scenarios {
  expected = """
    2,000 timers over 200ms, with 50µs to 1ms of slack, set in random order (seed 7)

    Wakeups
    load       unmerged  rounding  tree  fewest  rounding/tree
    bursty        1,988       264   100     100           2.64
    clustered     1,997       272   101     100           2.69
    loose         2,000       357   162     155           2.20
    patchy        2,000       587   384     347           1.53
    uniform       2,000       739   520     456           1.42

    Nanoseconds per timer (8-byte timers)
    load       rounding  spread  tree  spread  rounding is
    bursty         0.00    0.0%  0.00    0.0%  too short to tell
    clustered      0.00    0.0%  0.00    0.0%  too short to tell
    loose          0.00    0.0%  0.00    0.0%  too short to tell
    patchy         0.00    0.0%  0.00    0.0%  too short to tell
    uniform        0.00    0.0%  0.00    0.0%  too short to tell

    """
  expect_output("--timers 2000 --span 200ms --seed 7", expected)
}

test "chosen loads run once each, from bursty to uniform" with scenarios {
  expected = """
    1 timer over 1ns, with 0s of slack, set in random order (seed 1)

    Wakeups
    load     unmerged  rounding  tree  fewest  rounding/tree
    bursty          1         1     1       1           1.00
    uniform         1         1     1       1           1.00

    Nanoseconds per timer (8-byte timers)
    load     rounding  spread  tree  spread  rounding is
    bursty       0.00    0.0%  0.00    0.0%  too short to tell
    uniform      0.00    0.0%  0.00    0.0%  too short to tell

    """
  shape = "--timers 1 --span 1ns --min-slack 0s --max-slack 0s"
  expect_output("{shape} --load uniform --load bursty --load uniform", expected)
}

test "--no-timing ends the report after the wakeups" with scenarios {
  expected = """
    2,000 timers over 1s, with 50µs to 1ms of slack, set in random order (seed 7)

    Wakeups
    load     unmerged  rounding   tree  fewest  rounding/tree
    bursty      1,996       264    100     100           2.64
    uniform     2,000     1,470  1,065   1,044           1.38

    """
  expect_output(
    "--load uniform --load bursty --timers 2000 --span 1s --seed 7 --no-timing",
    expected,
  )
}

test "the heading says that generated timers are set in random order" with scenarios {
  expected = """
    100,000 timers over 10s, with 50µs of slack, set in random order (seed 1)

    Wakeups
    load       unmerged  rounding   tree  fewest  rounding/tree
    clustered    99,950     3,142  3,510   2,000           0.90

    """
  expect_output("--load clustered --min-slack 50us --max-slack 50us --no-timing", expected)
}

test "the timings' title says which size of timer a load was timed with" with scenarios {
  (span, bytes) = each(("4h", 8), ("5h", 16))
  with_tool(() => {
    expect run_command("--timers 10 --span {span}").stdout
      .contains("\nNanoseconds per timer ({bytes}-byte timers)\n")
  })
}
