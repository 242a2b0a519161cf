// The whole command, on generated loads. main_traces.tests runs it on traces, and options.tests has
// its refusals and its help.
import server/scenarios { run_command }
import ./command_helpers { expect_output, with_tool }

test "the report has a row for each load" with scenarios {
  expected = """
    2,000 timers over 200ms, with 50µs to 1ms of slack, set in random order (seed 7)

    Wakeups
    load       unmerged  rounding  tree  fewest  rounding/tree
    bursty        1,988       264   100     100           2.64
    clustered     1,997       272   101     100           2.69
    loose         2,000       357   162     155           2.20
    patchy        2,000       587   384     347           1.53
    uniform       2,000       739   520     456           1.42

    Nanoseconds per timer (8-byte timers)
    load       rounding  spread  tree  spread  rounding is
    bursty         0.00    0.0%  0.00    0.0%  too short to tell
    clustered      0.00    0.0%  0.00    0.0%  too short to tell
    loose          0.00    0.0%  0.00    0.0%  too short to tell
    patchy         0.00    0.0%  0.00    0.0%  too short to tell
    uniform        0.00    0.0%  0.00    0.0%  too short to tell

    """
  expect_output("--timers 2000 --span 200ms --seed 7", expected)
}

test "the default loads have the wakeups that README.md shows" with scenarios {
  expected = """
    100,000 timers over 10s, with 50µs to 1ms of slack, set in random order (seed 1)

    Wakeups
    load       unmerged  rounding    tree  fewest  rounding/tree
    bursty       99,510       532     403     200           1.32
    clustered    99,950     1,945   1,916   1,185           1.02
    loose        99,993     9,486   7,864   5,935           1.21
    patchy      100,000    25,042  18,308  15,597           1.37
    uniform     100,000    36,831  25,782  23,022           1.43

    """
  expect_output("--no-timing", expected)
}

test "chosen loads run once each, from bursty to uniform" with scenarios {
  expected = """
    1 timer over 1ns, with 0s of slack, set in random order (seed 1)

    Wakeups
    load     unmerged  rounding  tree  fewest  rounding/tree
    bursty          1         1     1       1           1.00
    uniform         1         1     1       1           1.00

    Nanoseconds per timer (8-byte timers)
    load     rounding  spread  tree  spread  rounding is
    bursty       0.00    0.0%  0.00    0.0%  too short to tell
    uniform      0.00    0.0%  0.00    0.0%  too short to tell

    """
  shape = "--timers 1 --span 1ns --min-slack 0s --max-slack 0s"
  expect_output("{shape} --load uniform --load bursty --load uniform", expected)
}

test "--no-timing ends the report after the wakeups" with scenarios {
  expected = """
    2,000 timers over 1s, with 50µs to 1ms of slack, set in random order (seed 7)

    Wakeups
    load     unmerged  rounding   tree  fewest  rounding/tree
    bursty      1,996       264    100     100           2.64
    uniform     2,000     1,470  1,065   1,044           1.38

    """
  expect_output(
    "--load uniform --load bursty --timers 2000 --span 1s --seed 7 --no-timing",
    expected,
  )
}

test "the heading says that generated timers are set in random order" with scenarios {
  expected = """
    100,000 timers over 10s, with 50µs of slack, set in random order (seed 1)

    Wakeups
    load       unmerged  rounding   tree  fewest  rounding/tree
    clustered    99,950     3,142  3,510   2,000           0.90

    """
  expect_output("--load clustered --min-slack 50us --max-slack 50us --no-timing", expected)
}

test "loads that need 16-byte timers are counted too" with scenarios {
  expected = """
    5,000 timers over 5h0m0s, with 1s to 10s of slack, set in random order (seed 3)

    Wakeups
    load    unmerged  rounding   tree  fewest  rounding/tree
    loose      5,000       987    684     591           1.44
    patchy     5,000     2,321  1,630   1,507           1.42

    """
  shape = "--timers 5000 --span 5h --min-slack 1s --max-slack 10s --seed 3"
  expect_output("--load patchy --load loose --load patchy {shape} --no-timing", expected)
}

test "the timings' title says which size of timer a load was timed with" with scenarios {
  (span, bytes) = each(("4h", 8), ("5h", 16))
  with_tool(() => {
    expect run_command("--timers 10 --span {span}").stdout
      .contains("\nNanoseconds per timer ({bytes}-byte timers)\n")
  })
}
