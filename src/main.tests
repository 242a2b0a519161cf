// These tests run the real main on a simulated machine. Its clock stands still while the program
// computes, so every timing is 0 here, and test/run.sh checks real ones.
import time { NanoDuration }
import server/scenarios { CommandResult, run_command, write_file }

fn with_tool(scene: fn()) { scenarios.run(main, autostart: false, scene) }

// Expects the command to print just this, and to succeed.
fn expect_output(arguments: Str, stdout: Str, input: Str = "") {
  with_tool(() => {
    expect run_command(arguments, input: input) == CommandResult { stdout }
  })
}

// Expects the command to print just this error, and to exit with 2.
fn expect_error(arguments: Str, message: Str, input: Str = "") {
  with_tool(() => {
    expect run_command(arguments, input: input)
      == CommandResult { exit_code: 2, stderr: "slack-bench: {message}\n" }
  })
}

// A small trace's report, as far as its wakeups.
fn trace_report(heading: Str, row: Str) -> Text {
  "{heading}\n\nWakeups\nload   unmerged  rounding  tree  fewest  rounding/tree\n{row}\n"
}

// The rest of that report, if it's timed.
fn trace_timings(timer_bytes: Int) -> Text {
  """

    Nanoseconds per timer ({timer_bytes}-byte timers)
    load   rounding  spread  tree  spread  rounding is
    trace      0.00    0.0%  0.00    0.0%  too short to tell

    """
}

test "the report has a row for each load" with scenarios {
  expected = """
    2,000 timers over 200ms, with 50µs to 1ms of slack, set in random order (seed 7)

    Wakeups
    load       unmerged  rounding  tree  fewest  rounding/tree
    bursty        1,988       264   100     100           2.64
    clustered     1,997       272   101     100           2.69
    loose         2,000       357   162     155           2.20
    patchy        2,000       587   384     347           1.53
    uniform       2,000       739   520     456           1.42

    Nanoseconds per timer (8-byte timers)
    load       rounding  spread  tree  spread  rounding is
    bursty         0.00    0.0%  0.00    0.0%  too short to tell
    clustered      0.00    0.0%  0.00    0.0%  too short to tell
    loose          0.00    0.0%  0.00    0.0%  too short to tell
    patchy         0.00    0.0%  0.00    0.0%  too short to tell
    uniform        0.00    0.0%  0.00    0.0%  too short to tell

    """
  expect_output("--timers 2000 --span 200ms --seed 7", expected)
}

test "chosen loads run once each, from bursty to uniform" with scenarios {
  expected = """
    1 timer over 1ns, with 0s of slack, set in random order (seed 1)

    Wakeups
    load     unmerged  rounding  tree  fewest  rounding/tree
    bursty          1         1     1       1           1.00
    uniform         1         1     1       1           1.00

    Nanoseconds per timer (8-byte timers)
    load     rounding  spread  tree  spread  rounding is
    bursty       0.00    0.0%  0.00    0.0%  too short to tell
    uniform      0.00    0.0%  0.00    0.0%  too short to tell

    """
  shape = "--timers 1 --span 1ns --min-slack 0s --max-slack 0s"
  expect_output("{shape} --load uniform --load bursty --load uniform", expected)
}

test "--no-timing ends the report after the wakeups" with scenarios {
  expected = """
    2,000 timers over 1s, with 50µs to 1ms of slack, set in random order (seed 7)

    Wakeups
    load     unmerged  rounding   tree  fewest  rounding/tree
    bursty      1,996       264    100     100           2.64
    uniform     2,000     1,470  1,065   1,044           1.38

    """
  expect_output(
    "--load uniform --load bursty --timers 2000 --span 1s --seed 7 --no-timing",
    expected,
  )
}

test "the heading says that generated timers are set in random order" with scenarios {
  expected = """
    100,000 timers over 10s, with 50µs of slack, set in random order (seed 1)

    Wakeups
    load       unmerged  rounding   tree  fewest  rounding/tree
    clustered    99,950     3,142  3,510   2,000           0.90

    """
  expect_output("--load clustered --min-slack 50us --max-slack 50us --no-timing", expected)
}

fn expect_mistake(arguments: Str, message: Str) {
  expect_error(arguments, "{message} (see --help)")
}

table Mistake    | arguments: Str                      | message: Str {
  no_span        | "--span 0s"                         | "--span must be above 0"
  no_unit        | "--span 5"                          | "--span isn't valid"
  huge_slack     | "--max-slack 9223372036854775808ns" | "--max-slack isn't valid"
  negative_slack | "--min-slack -1ns"                  | "--min-slack can't be negative"
  crossed_slack  | "--min-slack 2ms --max-slack 1ms"   | "--min-slack (2ms) is above --max-slack (1ms)"
  no_time_unit   | "--load loose --time 500"           | "--time has to be a length of time, such as 250ms, 30s or 1h30m"
  fine_time      | "--time 1500ns"                     | "--time has to be whole microseconds"
  unknown_load   | "--load x"                          | "--load has to be one of bursty, clustered, loose, patchy, uniform"
  only_fires     | "--fires"                           | "--fires needs --trace"
}

test "a wrong option is refused" with scenarios {
  mistake = each(Mistake.all)
  expect_mistake(mistake.arguments, mistake.message)
}

test "a load needs a timer" with scenarios {
  expect_mistake("--timers 0 {each("", "--time 1ms")}", "--timers must be 1 to 281474976710656")
}

test "an option for generated loads is refused with --trace, even at its default" with scenarios {
  (option, value) = each(
    ("--load", "loose"),
    ("--timers", "100000"),
    ("--span", "10s"),
    ("--min-slack", "2ms"),
    ("--max-slack", "1ns"),
    ("--seed", "1"),
  )
  arguments = each("--trace - {option} {value}", "{option} {value} --trace -")
  expect_mistake(arguments, "{option} can't be used with --trace")
}

test "--time has to be above 0, whatever is to be run" with scenarios {
  job = each(
    "",
    "--timers 1000000 --span 100s",
    "--timers 2000000 --span 200s",
    "--trace - --fires",
  )
  expect_mistake("{job} --time {each("0s", "-1ms")}", "--time must be above 0")
}

test "--max-slack can't be below --min-slack's default" with scenarios {
  us = each(49, 10)
  expect_mistake(
    "--max-slack {us}us",
    "--min-slack (50µs by default) is above --max-slack ({us}µs)",
  )
}

test "--min-slack can't be above --max-slack's default" with scenarios {
  (given, shown) = each(("1001us", "1.001ms"), ("2ms", "2ms"))
  expect_mistake(
    "--min-slack {given}",
    "--min-slack ({shown}) is above --max-slack (1ms by default)",
  )
}

// What the tool says to a quick run with these options, which is nothing if it accepts them.
fn expect_verdict(options: Str, message: Str?) {
  with_tool(() => {
    result = run_command("--timers 1 --load uniform --no-timing {options}")
    expect (result.exit_code, result.stderr) == match message {
      some(words) => (2, "slack-bench: {words} (see --help)\n")
      none => (0, "")
    }
  })
}

test "any length of time is accepted for --time, or refused for what's wrong with it" (
  micros: i8,
  extra_ns: u8,
) with scenarios {
  ns = 1000 * Int(micros) + each(0, Int(extra_ns))
  (sign, whole, fraction) = (if ns < 0 { "-" } else { "" }, ns.abs() / 1000, ns.abs() % 1000)
  option = each(
    "--time {ns}ns",
    "--time 1s --time={sign}{whole}.{fraction.zero_pad(3)}us",
    "--time={sign}PT0.{ns.abs().zero_pad(9)}S",
  )
  message: Str? = if ns <= 0 {
    "--time must be above 0"
  } else if fraction != 0 {
    "--time has to be whole microseconds"
  } else {
    none
  }

  expect_verdict(option, message)
}

test "--time may be written in days, with longer units, or in ISO 8601" with scenarios {
  expect_verdict("--time {each("1d", "1w2d", "1min", "PT1S", "+1ms", "3000000h")}", none)
}

test "crossed slacks are both shown, and so is which was left at its default" (
  least_us: u8?,
  most_us: u8?,
) with scenarios {
  var options = List<Text>()
  if least_us is some(us) { options.push("--min-slack {10 * Int(us)}us") }
  if most_us is some(us) { options.push("--max-slack {10 * Int(us)}us") }
  least = least_us.map(us => NanoDuration.of(Int(us) * 10us))
  most = most_us.map(us => NanoDuration.of(Int(us) * 10us))
  least_text = least.map(time => "{time}") else "50µs by default"
  most_text = most.map(time => "{time}") else "1ms by default"
  message = "--min-slack ({least_text}) is above --max-slack ({most_text})"
  is_crossed = (least_us else 5) > (most_us else 100)
  expect_verdict(options.join(" "), if is_crossed { some(message[..]) } else { none })
}

// The times in the help's sentence "Write a time as …".
fn suggested_times(help: Str) -> List<Text> {
  (_, some(rest)) = help.cut_text("Write a time as ") else panic("the help suggests some times")
  rest.cut_text(".\n").0.replace(" or ", ", ").split_text(", ").map(time => "{time}")
}

test "every option that takes a time accepts each time that the help suggests" with scenarios {
  option = each("--span", "--min-slack", "--max-slack", "--time")
  with_tool(() => {
    for time in suggested_times(run_command("--help").stdout) {
      expect run_command("--timers 1 --min-slack 0s --max-slack 1h {option} {time}").stderr == ""
    }
  })
}

test "--fires lists each set in a file, whatever its lines end with" with scenarios {
  expected = """
    name deadline slack rounding tree
    a 100 20 112 120
    b 130 40 160 170
    c 110 30 128 120
    d 170 5 172 170
    0x7f,#1 1000 0 1000 1000

    """
  with_tool(() => {
    write_file(
      "timers.txt",
      "# at event name deadline slack\n0 set a 100 20\n0 set b 130 40\n\n5\tset\tc  110 30\n"
        + "7 set d 170 5\r\n9 set 0x7f,#1 1000 0",
    )
    expect run_command("--trace timers.txt --fires") == CommandResult { stdout: expected }
  })
}

const rearming = """
  0 set early 100 20
  0 cancel ghost
  115 cancel early
  115 set tie 250 10
  256 cancel tie
  300 set idle 500 30
  400 set idle 600 50
  700 set idle 900 0
  700 set p 1020 10
  700 set q 1015 6
  1022 cancel p
  1022 set r 1100 100
  1022 set s 1170 40

  """

test "a cancel may be in time for one approach and too late for the other" with scenarios {
  expected = """
    name deadline slack rounding tree
    early 100 20 112 canceled
    tie 250 10 canceled canceled
    idle 500 30 canceled canceled
    idle 600 50 640 650
    idle 900 0 900 900
    p 1020 10 canceled 1021
    q 1015 6 1016 1021
    r 1100 100 1152 1200
    s 1170 40 1184 1200

    """
  expect_output(
    "--trace - --fires {each("", "--no-timing", "--time 1h")}",
    expected,
    input: rearming,
  )
}

test "a group doesn't widen after a cancel, and is gone once it's empty" with scenarios {
  input = """
    0 set a 100 100
    0 set b 140 10
    1 cancel b
    2 set c 160 20
    3 set d 300 10
    3 set e 330 10
    4 cancel d
    5 set f 305 30
    18446744073709551600 set top 18446744073709551601 14

    """
  expected = """
    name deadline slack rounding tree
    a 100 100 128 150
    b 140 10 canceled canceled
    c 160 20 160 180
    d 300 10 canceled canceled
    e 330 10 336 335
    f 305 30 320 335
    top 18446744073709551601 14 18446744073709551608 18446744073709551615

    """
  expect_output("--trace - --fires", expected, input: input)
}

test "a trace's report counts the sets, and only the wakeups of timers that fire" with scenarios {
  expected = trace_report(
    "9 timers from the trace, 1 unmatched cancel",
    "trace         8         6     4       4           1.50",
  )
  expect_output("--trace - --no-timing", expected, input: rearming)
}

test "a trace is timed, in either layout" with scenarios {
  (deadline, bytes) = each((u64(20), 8), (u64.max_value() - 5, 16))
  expected = trace_report(
    "2 timers from the trace",
    "trace         1         1     1       1           1.00",
  ) + trace_timings(bytes)
  input = "0 set a 10 5\n1 set a {deadline} 5\n"
  expect_output("--trace -", expected, input: input)
}

test "the timings' title says which size of timer was timed" with scenarios {
  day = 86_400_000_000_000
  (arguments, input, bytes) = each(
    ("--timers 10 --span 4h", "", 8),
    ("--timers 10 --span 5h", "", 16),
    ("--trace -", "0 set a 100 1000000", 8),
    ("--trace -", "{day} set a {day + 100} 1000000", 16),
  )
  with_tool(() => {
    expect run_command(arguments, input: input).stdout
      .contains("\nNanoseconds per timer ({bytes}-byte timers)\n")
  })
}

test "there's no ratio if the tree has no wakeups" with scenarios {
  (input, row) = each(
    ("0 set a 10 5\n10 cancel a\n", "trace         0         0     0       0              -"),
    ("0 set a 10 5\n13 cancel a\n", "trace         1         1     0       0              -"),
  )
  expected = trace_report("1 timer from the trace", row)
  expect_output("--trace - --no-timing", expected, input: input)
}

const one_late = "0 set a 100 35\n110 set b 90 50\n200 set c 200 10\n"

const two_late =
  "0 set a 100 5\n110 set b 90 50\n110 set c 120 10\n130 set d 120 80\n130 set e 180 15\n"

test "--fires lists a late timer's deadline and slack as they were given" with scenarios {
  expected = """
    name deadline slack rounding tree
    a 100 35 128 135
    b 90 50 128 135
    c 200 10 208 210

    """
  with_tool(() => {
    write_file("late.txt", one_late)
    expect run_command("--trace late.txt --fires") == CommandResult { stdout: expected }
  })
}

test "a late timer can join a group that's due as it's set, but not one that has fired"
    with scenarios {
  expected = """
    name deadline slack rounding tree
    a 100 5 104 105
    b 90 50 128 130
    c 120 10 128 130
    d 120 80 192 130
    e 180 15 192 195

    """
  expect_output("--trace - --fires", expected, input: two_late)
}

test "a late timer can be canceled or set again" with scenarios {
  input = """
    200 set a 150 100
    200 cancel a
    300 set tick 290 40
    305 set tick 280 60
    305 set b 310 15

    """
  expected = """
    name deadline slack rounding tree
    a 150 100 canceled canceled
    tick 290 40 canceled canceled
    tick 280 60 320 325
    b 310 15 320 325

    """
  expect_output("--trace - --fires", expected, input: input)
}

test "a late timer never fires before it's set, or beyond its slack" with scenarios {
  input = """
    5 set zero 0 7
    120 set a 90 35
    300 set edge 200 100
    400 set spared 300 100
    400 cancel spared

    """
  expected = """
    name deadline slack rounding tree
    zero 0 7 6 7
    a 90 35 120 125
    edge 200 100 300 300
    spared 300 100 canceled canceled

    """
  expect_output("--trace - --fires", expected, input: input)
}

table LateReport | input: Str                       | heading: Str                          | row: Str {
  one            | one_late                         | "3 timers from the trace, 1 set late" | "trace         3         2     2       2           1.00"
  two            | two_late                         | "5 timers from the trace, 2 set late" | "trace         5         3     3       3           1.00"
  canceled       | "50 set a 40 30\n50 cancel a\n"  | "1 timer from the trace, 1 set late"  | "trace         0         0     0       0              -"
  just_in_time   | "10 set a 10 0\n10 set b 10 6\n" | "2 timers from the trace"             | "trace         1         2     1       1           2.00"
  set_together   | "20 set a 5 20\n20 set b 9 20\n" | "2 timers from the trace, 2 set late" | "trace         1         1     1       1           1.00"
  after_a_wakeup | "0 set a 10 5\n16 set b 10 9\n"  | "2 timers from the trace, 1 set late" | "trace         2         2     2       2           1.00"
}

test "the report counts the late sets, and no wakeup for one before it's set" with scenarios {
  late = each(LateReport.all)
  expected = trace_report(late.heading, late.row)
  expect_output("--trace - --no-timing", expected, input: late.input)
  expect_output("--trace -", expected + trace_timings(8), input: late.input)
}

const overdue = """
  0 set a 100 35
  0 set tick 300 20
  110 set b 40 69
  110 set c 40 70
  200 set tick 100 50
  201 cancel tick
  201 set d 290 25
  400 set b 399 0
  400 set b 410 10

  """

test "a set whose window has gone by is listed as missed, and cancels its name's timer"
    with scenarios {
  expected = """
    name deadline slack rounding tree
    a 100 35 128 110
    tick 300 20 canceled canceled
    b 40 69 missed missed
    c 40 70 110 110
    tick 100 50 missed missed
    d 290 25 304 315
    b 399 0 missed missed
    b 410 10 416 420

    """
  expect_output("--trace - --fires", expected, input: overdue)
}

test "a missed set counts as a timer and as late, but adds no wakeup" with scenarios {
  expected = trace_report(
    "8 timers from the trace, 4 set late, 3 missed",
    "trace         4         4     3       3           1.33",
  )
  expect_output("--trace - --no-timing", expected, input: overdue)
}

test "if every set is missed, the report ends after the wakeups" with scenarios {
  input = "200 set a 100 50\n200 cancel a\n"
  expected = trace_report(
    "1 timer from the trace, 1 set late, 1 missed",
    "trace         0         0     0       0              -",
  )
  listed = "name deadline slack rounding tree\na 100 50 missed missed\n"
  expect_output("--trace -", expected, input: input)
  expect_output("--trace - --fires", listed, input: input)
}

test "the heading counts each cancel of a name that no earlier line set" with scenarios {
  input = """
    0 cancel conn1
    0 set conn1 100 20
    5 cancel Conn1
    6 cancel Conn1
    130 cancel conn1
    140 set old 10 5
    141 cancel old
    150 set x 200 10
    151 cancel x
    152 cancel x

    """
  expected = trace_report(
    "3 timers from the trace, 1 set late, 1 missed, 3 unmatched cancels",
    "trace         1         1     1       1           1.00",
  )
  expect_output("--trace - --no-timing", expected, input: input)
}

test "a long list is written whole" with scenarios {
  name = "n".repeat(1000)
  input = List.filled_by(150, i => "0 set {name}{i} 00{i} 0\n").join("")
  lines = List.filled_by(150, i => "{name}{i} {i} 0 {i} {i}\n").join("")
  expect_output("--trace - --fires", "name deadline slack rounding tree\n{lines}", input: input)
}

table BadTrace | input: Str                             | message: Str {
  out_of_order | "# a bad trace\n10 set a 20 5\n\n9 cancel a\n11 stop a\n" | "line 4: AT is below the previous event's"
  after_crlf   | "\r\n#\r\n0 set a 1\r\n"               | "line 3: a set has five fields: AT set NAME DEADLINE SLACK"
  lone_cr      | "0 set a 1 1\r"                        | "line 1: SLACK has to be decimal digits, up to 2^64 - 1"
  late_earlier | "100 set a 90 50\n\n99 set b 80 50\n"  | "line 3: AT is below the previous event's"
  after_missed | "200 set a 100 50\n199 set b 100 50\n" | "line 2: AT is below the previous event's"
  empty        | ""                                     | "the trace has no set"
  only_cancels | "# 0 set a 1 1\n0 cancel a\n"          | "the trace has no set"
}

test "a bad trace is refused" with scenarios {
  bad = each(BadTrace.all)
  expect_error("--trace - {each("", "--fires", "--no-timing")}", bad.message, input: bad.input)
}

test "a trace that can't be read is refused" with scenarios {
  message = "the trace can't be read: \"missing.txt\": no such file or folder"
  expect_error("--trace missing.txt", message)
}

test "the shape's defaults are the ones that the help gives" with scenarios {
  defaults = [
    ("--timers", "100000"),
    ("--span", "10s"),
    ("--min-slack", "50µs"),
    ("--max-slack", "1ms"),
    ("--seed", "1"),
  ]
  with_tool(() => {
    help = run_command("--help").stdout.lines()
    for (option, value) in defaults {
      expect help.any(
        line => line.starts_with("  {option} ") and line.contains("({value} by default)")
      )
    }

    expect run_command("--load bursty --no-timing").stdout.lines()[0]
      == "100,000 timers over 10s, with 50µs to 1ms of slack, set in random order (seed 1)"
  })
}

// std/cli adds words of its own, which only show up here.
test "the whole help is as it's meant to be" with scenarios {
  expected = """
    usage: slack-bench [options]
    Compares two ways to make nearby timers fire together: rounding each expiry to a coarse
    boundary, and merging overlapping windows in a tree. Write a time as 50us, 1.5ms or 10s.
    The span and the slacks can be as fine as 1ns, and --time as fine as 1us.
    Generated timers are set in random order. Of the wakeups, order changes only the tree's:
    in order of deadline, with no cancels, they equal fewest.
    Each line of a trace is "AT set NAME DEADLINE SLACK" or "AT cancel NAME", in nanoseconds.
      --load NAME       run only this load (one of bursty, clustered, loose, patchy, uniform) (can be repeated)
      --timers N        how many timers each load has (100000 by default) (1 to 281474976710656)
      --span TIME       the time that the deadlines are spread over (10s by default)
      --min-slack TIME  the least slack that a timer has (50µs by default)
      --max-slack TIME  the most slack that a timer has (1ms by default)
      --seed N          the same seed gives the same timers (1 by default)
      --time TIME       stop timing a load once either approach has had this long, so the faster may get much less (500ms by default)
      --no-timing       only count the wakeups
      --trace FILE      replay this trace in place of the loads (- for standard input)
      --fires           list the trace's fire times in place of the report
      -h, --help

    """
  expect_output(each("--help", "-h"), expected)
}
