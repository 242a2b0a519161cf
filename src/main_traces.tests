// The whole command, on traces.
import server/scenarios { CommandResult, run_command, write_file }
import ./command_helpers { expect_error, expect_output, with_tool }

// A small trace's report, as far as its wakeups.
fn trace_report(heading: Str, row: Str) -> Text {
  "{heading}\n\nWakeups\nload   unmerged  rounding  tree  fewest  rounding/tree\n{row}\n"
}

// The rest of that report, if it's timed.
fn trace_timings(timer_bytes: Int) -> Text {
  """

    Nanoseconds per timer ({timer_bytes}-byte timers)
    load   rounding  spread  tree  spread  rounding is
    trace      0.00    0.0%  0.00    0.0%  too short to tell

    """
}

test "--fires lists each set in a file, whatever its lines end with" with scenarios {
  expected = """
    name deadline slack rounding tree
    a 100 20 112 120
    b 130 40 160 170
    c 110 30 128 120
    d 170 5 172 170
    0x7f,#1 1000 0 1000 1000

    """
  with_tool(() => {
    write_file(
      "timers.txt",
      "# at event name deadline slack\n0 set a 100 20\n0 set b 130 40\n\n5\tset\tc  110 30\n"
        + "7 set d 170 5\r\n9 set 0x7f,#1 1000 0",
    )
    expect run_command("--trace timers.txt --fires") == CommandResult { stdout: expected }
  })
}

test "--fires leaves out a byte-order mark and leading zeros" with scenarios {
  input = "\u{feff}0 set far 0300 40\n0 set near 100 020\n0 set wide 50 400\n0 set zero 0 7\n"
  expected = """
    name deadline slack rounding tree
    far 300 40 320 340
    near 100 20 112 120
    wide 50 400 256 120
    zero 0 7 0 7

    """
  expect_output("--trace - --fires", expected, input: input)
}

const rearming = """
  0 set early 100 20
  0 cancel ghost
  115 cancel early
  115 set tie 250 10
  256 cancel tie
  300 set idle 500 30
  400 set idle 600 50
  700 set idle 900 0
  700 set p 1020 10
  700 set q 1015 6
  1022 cancel p
  1022 set r 1100 100
  1022 set s 1170 40

  """

test "a cancel may be in time for one approach and too late for the other" with scenarios {
  expected = """
    name deadline slack rounding tree
    early 100 20 112 canceled
    tie 250 10 canceled canceled
    idle 500 30 canceled canceled
    idle 600 50 640 650
    idle 900 0 900 900
    p 1020 10 canceled 1021
    q 1015 6 1016 1021
    r 1100 100 1152 1200
    s 1170 40 1184 1200

    """
  expect_output(
    "--trace - --fires {each("", "--no-timing", "--time 1h")}",
    expected,
    input: rearming,
  )
}

test "a group doesn't widen after a cancel, and is gone once it's empty" with scenarios {
  input = """
    0 set a 100 100
    0 set b 140 10
    1 cancel b
    2 set c 160 20
    3 set d 300 10
    3 set e 330 10
    4 cancel d
    5 set f 305 30
    18446744073709551600 set top 18446744073709551601 14

    """
  expected = """
    name deadline slack rounding tree
    a 100 100 128 150
    b 140 10 canceled canceled
    c 160 20 160 180
    d 300 10 canceled canceled
    e 330 10 336 335
    f 305 30 320 335
    top 18446744073709551601 14 18446744073709551608 18446744073709551615

    """
  expect_output("--trace - --fires", expected, input: input)
}

test "a trace's report counts the sets, and only the wakeups of timers that fire" with scenarios {
  expected = trace_report(
    "9 timers from the trace, 1 unmatched cancel",
    "trace         8         6     4       4           1.50",
  )
  expect_output("--trace - --no-timing", expected, input: rearming)
}

test "a trace is timed, and the title says with which size of timer" with scenarios {
  day = 86_400_000_000_000
  (input, timers, bytes) = each(
    ("0 set a 10 5\n1 set a 20 5\n", "2 timers", 8),
    ("0 set a 10 5\n1 set a {u64.max_value() - 5} 5\n", "2 timers", 16),
    ("0 set a 100 1000000", "1 timer", 8),
    ("{day} set a {day + 100} 1000000", "1 timer", 16),
  )
  wakeups = trace_report(
    "{timers} from the trace",
    "trace         1         1     1       1           1.00",
  )
  expect_output("--trace -", wakeups + trace_timings(bytes), input: input)
}

test "there's no ratio if the tree has no wakeups" with scenarios {
  (input, row) = each(
    ("0 set a 10 5\n10 cancel a\n", "trace         0         0     0       0              -"),
    ("0 set a 10 5\n13 cancel a\n", "trace         1         1     0       0              -"),
  )
  expected = trace_report("1 timer from the trace", row)
  expect_output("--trace - --no-timing", expected, input: input)
}

const one_late = "0 set a 100 35\n110 set b 90 50\n200 set c 200 10\n"

const two_late =
  "0 set a 100 5\n110 set b 90 50\n110 set c 120 10\n130 set d 120 80\n130 set e 180 15\n"

test "--fires lists a late timer's deadline and slack as they were given" with scenarios {
  expected = """
    name deadline slack rounding tree
    a 100 35 128 135
    b 90 50 128 135
    c 200 10 208 210

    """
  with_tool(() => {
    write_file("late.txt", one_late)
    expect run_command("--trace late.txt --fires") == CommandResult { stdout: expected }
  })
}

test "a late timer can join a group that's due as it's set, but not one that has fired"
    with scenarios {
  expected = """
    name deadline slack rounding tree
    a 100 5 104 105
    b 90 50 128 130
    c 120 10 128 130
    d 120 80 192 130
    e 180 15 192 195

    """
  expect_output("--trace - --fires", expected, input: two_late)
}

test "a late timer can be canceled or set again" with scenarios {
  input = """
    200 set a 150 100
    200 cancel a
    300 set tick 290 40
    305 set tick 280 60
    305 set b 310 15

    """
  expected = """
    name deadline slack rounding tree
    a 150 100 canceled canceled
    tick 290 40 canceled canceled
    tick 280 60 320 325
    b 310 15 320 325

    """
  expect_output("--trace - --fires", expected, input: input)
}

test "a late timer never fires before it's set, or beyond its slack" with scenarios {
  input = """
    5 set zero 0 7
    120 set a 90 35
    300 set edge 200 100
    400 set spared 300 100
    400 cancel spared

    """
  expected = """
    name deadline slack rounding tree
    zero 0 7 6 7
    a 90 35 120 125
    edge 200 100 300 300
    spared 300 100 canceled canceled

    """
  expect_output("--trace - --fires", expected, input: input)
}

table LateReport | input: Str                       | heading: Str                          | row: Str {
  one            | one_late                         | "3 timers from the trace, 1 set late" | "trace         3         2     2       2           1.00"
  two            | two_late                         | "5 timers from the trace, 2 set late" | "trace         5         3     3       3           1.00"
  canceled       | "50 set a 40 30\n50 cancel a\n"  | "1 timer from the trace, 1 set late"  | "trace         0         0     0       0              -"
  just_in_time   | "10 set a 10 0\n10 set b 10 6\n" | "2 timers from the trace"             | "trace         1         2     1       1           2.00"
  set_together   | "20 set a 5 20\n20 set b 9 20\n" | "2 timers from the trace, 2 set late" | "trace         1         1     1       1           1.00"
  after_a_wakeup | "0 set a 10 5\n16 set b 10 9\n"  | "2 timers from the trace, 1 set late" | "trace         2         2     2       2           1.00"
}

test "the report counts the late sets, and no wakeup for one before it's set" with scenarios {
  late = each(LateReport.all)
  expected = trace_report(late.heading, late.row)
  expect_output("--trace - --no-timing", expected, input: late.input)
  expect_output("--trace -", expected + trace_timings(8), input: late.input)
}

const overdue = """
  0 set a 100 35
  0 set tick 300 20
  110 set b 40 69
  110 set c 40 70
  200 set tick 100 50
  201 cancel tick
  201 set d 290 25
  400 set b 399 0
  400 set b 410 10

  """

test "a set whose window has gone by is listed as missed, and cancels its name's timer"
    with scenarios {
  expected = """
    name deadline slack rounding tree
    a 100 35 128 110
    tick 300 20 canceled canceled
    b 40 69 missed missed
    c 40 70 110 110
    tick 100 50 missed missed
    d 290 25 304 315
    b 399 0 missed missed
    b 410 10 416 420

    """
  expect_output("--trace - --fires", expected, input: overdue)
}

test "a missed set counts as a timer and as late, but adds no wakeup" with scenarios {
  expected = trace_report(
    "8 timers from the trace, 4 set late, 3 missed",
    "trace         4         4     3       3           1.33",
  )
  expect_output("--trace - --no-timing", expected, input: overdue)
}

test "a timer keeps its own fire times and cancels, however many sets before it were missed"
    with scenarios {
  input = """
    100 set a 10 5
    100 set b 20 5
    100 set c 90 40
    100 set d 200 30
    101 set a 210 40
    102 cancel b
    103 cancel d
    103 cancel e
    140 set e 30 5
    140 set f 135 90
    141 set b 240 20

    """
  listed = """
    name deadline slack rounding tree
    a 10 5 missed missed
    b 20 5 missed missed
    c 90 40 128 130
    d 200 30 canceled canceled
    a 210 40 224 225
    e 30 5 missed missed
    f 135 90 192 225
    b 240 20 256 260

    """
  counted = trace_report(
    "8 timers from the trace, 5 set late, 3 missed, 1 unmatched cancel",
    "trace         4         4     3       3           1.33",
  )
  expect_output("--trace - --fires", listed, input: input)
  expect_output("--trace - --no-timing", counted, input: input)
}

test "if every set is missed, the report ends after the wakeups" with scenarios {
  input = "200 set a 100 50\n200 cancel a\n"
  expected = trace_report(
    "1 timer from the trace, 1 set late, 1 missed",
    "trace         0         0     0       0              -",
  )
  listed = "name deadline slack rounding tree\na 100 50 missed missed\n"
  expect_output("--trace -", expected, input: input)
  expect_output("--trace - --fires", listed, input: input)
}

test "the heading counts each cancel of a name that no earlier line set" with scenarios {
  input = """
    0 cancel conn1
    0 set conn1 100 20
    5 cancel Conn1
    6 cancel Conn1
    130 cancel conn1
    140 set old 10 5
    141 cancel old
    150 set x 200 10
    151 cancel x
    152 cancel x

    """
  expected = trace_report(
    "3 timers from the trace, 1 set late, 1 missed, 3 unmatched cancels",
    "trace         1         1     1       1           1.00",
  )
  expect_output("--trace - --no-timing", expected, input: input)
}

test "a long list is written whole" with scenarios {
  name = "n".repeat(1000)
  input = List.filled_by(150, i => "0 set {name}{i} 00{i} 0\n").join("")
  lines = List.filled_by(150, i => "{name}{i} {i} 0 {i} {i}\n").join("")
  expect_output("--trace - --fires", "name deadline slack rounding tree\n{lines}", input: input)
}

table BadTrace | input: Str                             | message: Str {
  out_of_order | "# a bad trace\n10 set a 20 5\n\n9 cancel a\n11 stop a\n" | "line 4: AT is below the previous event's"
  after_crlf   | "\r\n#\r\n0 set a 1\r\n"               | "line 3: a set has five fields: AT set NAME DEADLINE SLACK"
  lone_cr      | "0 set a 1 1\r"                        | "line 1: SLACK has to be decimal digits, up to 2^64 - 1"
  late_earlier | "100 set a 90 50\n\n99 set b 80 50\n"  | "line 3: AT is below the previous event's"
  after_missed | "200 set a 100 50\n199 set b 100 50\n" | "line 2: AT is below the previous event's"
  empty        | ""                                     | "the trace has no set"
  only_cancels | "# 0 set a 1 1\n0 cancel a\n"          | "the trace has no set"
}

test "a bad trace is refused" with scenarios {
  bad = each(BadTrace.all)
  expect_error("--trace - {each("", "--fires", "--no-timing")}", bad.message, input: bad.input)
}

test "a trace that can't be read is refused" with scenarios {
  message = "the trace can't be read: \"missing.txt\": no such file or folder"
  expect_error("--trace missing.txt", message)
}
