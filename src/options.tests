import server/scenarios { run_command }
import ./command_helpers { expect_error, expect_output, with_tool }

fn expect_mistake(arguments: Str, message: Str) {
  expect_error(arguments, "{message} (see --help)")
}

table Mistake    | arguments: Str                      | message: Str {
  no_span        | "--span 0s"                         | "--span must be above 0"
  no_unit        | "--span 5"                          | "--span isn't valid"
  huge_slack     | "--max-slack 9223372036854775808ns" | "--max-slack isn't valid"
  negative_slack | "--min-slack -1ns"                  | "--min-slack can't be negative"
  crossed_slack  | "--min-slack 2ms --max-slack 1ms"   | "--min-slack (2ms) is above --max-slack (1ms)"
  no_time_unit   | "--load loose --time 500"           | "--time has to be a length of time, such as 250ms, 30s or 1h30m"
  fine_time      | "--time 1500ns"                     | "--time has to be whole microseconds"
  unknown_load   | "--load x"                          | "--load has to be one of bursty, clustered, loose, patchy, uniform"
  only_fires     | "--fires"                           | "--fires needs --trace"
}

test "a wrong option is refused" with scenarios {
  mistake = each(Mistake.all)
  expect_mistake(mistake.arguments, mistake.message)
}

test "a load needs a timer" with scenarios {
  expect_mistake("--timers 0 {each("", "--time 1ms")}", "--timers must be 1 to 281474976710656")
}

test "an option for generated loads is refused with --trace, even at its default" with scenarios {
  (option, value) = each(
    ("--load", "loose"),
    ("--timers", "100000"),
    ("--span", "10s"),
    ("--min-slack", "2ms"),
    ("--max-slack", "1ns"),
    ("--seed", "1"),
  )
  arguments = each("--trace - {option} {value}", "{option} {value} --trace -")
  expect_mistake(arguments, "{option} can't be used with --trace")
}

test "--time has to be above 0, whatever is to be run" with scenarios {
  job = each(
    "",
    "--timers 1000000 --span 100s",
    "--timers 2000000 --span 200s",
    "--trace - --fires",
  )
  expect_mistake("{job} --time {each("0s", "-1ms")}", "--time must be above 0")
}

test "--max-slack can't be below --min-slack's default" with scenarios {
  us = each(49, 10)
  expect_mistake(
    "--max-slack {us}us",
    "--min-slack (50µs by default) is above --max-slack ({us}µs)",
  )
}

test "--min-slack can't be above --max-slack's default" with scenarios {
  (given, shown) = each(("1001us", "1.001ms"), ("2ms", "2ms"))
  expect_mistake(
    "--min-slack {given}",
    "--min-slack ({shown}) is above --max-slack (1ms by default)",
  )
}

// What the tool says to a quick run with these options, which is nothing if it accepts them.
fn expect_verdict(options: Str, message: Str?) {
  with_tool(() => {
    result = run_command("--timers 1 --load uniform --no-timing {options}")
    expect (result.exit_code, result.stderr) == match message {
      some(words) => (2, "slack-bench: {words} (see --help)\n")
      none => (0, "")
    }
  })
}

test "any length of time is accepted for --time, or refused for what's wrong with it" (
  micros: i8,
  extra_ns: u8,
) with scenarios {
  ns = 1000 * Int(micros) + each(0, Int(extra_ns))
  (sign, whole, fraction) = (if ns < 0 { "-" } else { "" }, ns.abs() / 1000, ns.abs() % 1000)
  option = each(
    "--time {ns}ns",
    "--time 1s --time={sign}{whole}.{fraction.zero_pad(3)}us",
    "--time={sign}PT0.{ns.abs().zero_pad(9)}S",
  )
  message: Str? = if ns <= 0 {
    "--time must be above 0"
  } else if fraction != 0 {
    "--time has to be whole microseconds"
  } else {
    none
  }

  expect_verdict(option, message)
}

test "--time may be written in days, with longer units, or in ISO 8601" with scenarios {
  expect_verdict("--time {each("1d", "1w2d", "1min", "PT1S", "+1ms", "3000000h")}", none)
}

test "crossed slacks are both shown, and so is which was left at its default" (
  least_us: u8?,
  most_us: u8?,
) with scenarios {
  var options = List<Text>()
  if least_us is some(us) { options.push("--min-slack {10 * Int(us)}us") }
  if most_us is some(us) { options.push("--max-slack {10 * Int(us)}us") }
  least = least_us.map(us => NanoDuration.of(Int(us) * 10us))
  most = most_us.map(us => NanoDuration.of(Int(us) * 10us))
  least_text = least.map(time => "{time}") else "50µs by default"
  most_text = most.map(time => "{time}") else "1ms by default"
  message = "--min-slack ({least_text}) is above --max-slack ({most_text})"
  is_crossed = (least_us else 5) > (most_us else 100)
  expect_verdict(options.join(" "), if is_crossed { some(message[..]) } else { none })
}

// std/cli adds words of its own, which only show up here.
test "the whole help is as it's meant to be" with scenarios {
  expected = """
    usage: slack-bench [options]
    Compares two ways to make nearby timers fire together: rounding each expiry to a coarse
    boundary, and merging overlapping windows in a tree. Write a time as 50us, 1.5ms or 10s.
    The span and the slacks can be as fine as 1ns, and --time as fine as 1us.
    Generated timers are set in random order. Of the wakeups, order changes only the tree's:
    in order of deadline, with no cancels, they equal fewest.
    Each line of a trace is "AT set NAME DEADLINE SLACK" or "AT cancel NAME", in nanoseconds.
      --load NAME       run only this load (one of bursty, clustered, loose, patchy, uniform) (can be repeated)
      --timers N        how many timers each load has (100000 by default) (1 to 281474976710656)
      --span TIME       the time that the deadlines are spread over (10s by default)
      --min-slack TIME  the least slack that a timer has (50µs by default)
      --max-slack TIME  the most slack that a timer has (1ms by default)
      --seed N          the same seed gives the same timers (1 by default)
      --time TIME       stop timing a load once either approach has had this long, so the faster may get much less (500ms by default)
      --no-timing       only count the wakeups
      --trace FILE      replay this trace in place of the loads (- for standard input)
      --fires           list the trace's fire times in place of the report
      -h, --help

    """
  expect_output(each("--help", "-h"), expected)
}

test "the shape's defaults are the ones that the help gives" with scenarios {
  defaults = [
    ("--timers", "100000"),
    ("--span", "10s"),
    ("--min-slack", "50µs"),
    ("--max-slack", "1ms"),
    ("--seed", "1"),
  ]
  with_tool(() => {
    help = run_command("--help").stdout.lines()
    for (option, value) in defaults {
      expect help.any(
        line => line.starts_with("  {option} ") and line.contains("({value} by default)")
      )
    }

    expect run_command("--load bursty --no-timing").stdout.lines()[0]
      == "100,000 timers over 10s, with 50µs to 1ms of slack, set in random order (seed 1)"
  })
}

// The times in the help's sentence "Write a time as …".
fn suggested_times(help: Str) -> List<Text> {
  (_, some(rest)) = help.cut_text("Write a time as ") else panic("the help suggests some times")
  rest.cut_text(".\n").0.replace(" or ", ", ").split_text(", ").map(time => "{time}")
}

test "every option that takes a time accepts each time that the help suggests" with scenarios {
  option = each("--span", "--min-slack", "--max-slack", "--time")
  with_tool(() => {
    for time in suggested_times(run_command("--help").stdout) {
      expect run_command("--timers 1 --min-slack 0s --max-slack 1h {option} {time}").stderr == ""
    }
  })
}
