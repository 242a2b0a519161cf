// These tests run the real main on a simulated machine. Its clock stands still while the program
// computes, so every timing is 0 here, and test/run.sh checks real ones.
import server/scenarios { CommandResult, run_command }

fn with_tool(scene: fn()) { scenarios.run(main, autostart: false, scene) }

test "the report has a row for each load" with scenarios {
  expected = """
    2,000 timers over 200ms, with 50µs to 1ms of slack (seed 7)

    Wakeups
    load       unmerged  rounding  tree  fewest  rounding/tree
    bursty        1,988       264   100     100           2.64
    clustered     1,997       272   101     100           2.69
    loose         2,000       357   162     155           2.20
    patchy        2,000       587   384     347           1.53
    uniform       2,000       739   520     456           1.42

    Nanoseconds per timer
    load       rounding  spread  tree  spread  rounding is
    bursty         0.00    0.0%  0.00    0.0%  too short to tell
    clustered      0.00    0.0%  0.00    0.0%  too short to tell
    loose          0.00    0.0%  0.00    0.0%  too short to tell
    patchy         0.00    0.0%  0.00    0.0%  too short to tell
    uniform        0.00    0.0%  0.00    0.0%  too short to tell

    """
  with_tool(() => {
    expect run_command("--timers 2000 --span 200ms --seed 7") == CommandResult { stdout: expected }
  })
}

test "chosen loads run once each, from bursty to uniform" with scenarios {
  expected = """
    1 timer over 1ns, with 0s of slack (seed 1)

    Wakeups
    load     unmerged  rounding  tree  fewest  rounding/tree
    bursty          1         1     1       1           1.00
    uniform         1         1     1       1           1.00

    Nanoseconds per timer
    load     rounding  spread  tree  spread  rounding is
    bursty       0.00    0.0%  0.00    0.0%  too short to tell
    uniform      0.00    0.0%  0.00    0.0%  too short to tell

    """
  with_tool(() => {
    shape = "--timers 1 --span 1ns --min-slack 0s --max-slack 0s"
    expect run_command("{shape} --load uniform --load bursty --load uniform")
      == CommandResult { stdout: expected }
  })
}

test "--no-timing ends the report after the wakeups" with scenarios {
  expected = """
    2,000 timers over 1s, with 50µs to 1ms of slack (seed 7)

    Wakeups
    load     unmerged  rounding   tree  fewest  rounding/tree
    bursty      1,996       264    100     100           2.64
    uniform     2,000     1,470  1,065   1,044           1.38

    """
  with_tool(() => {
    expect run_command("--load uniform --load bursty --timers 2000 --span 1s --seed 7 --no-timing")
      == CommandResult { stdout: expected }
  })
}

table Mistake    | arguments: Str                             | message: Str {
  no_timers      | "--timers 0"                               | "--timers must be 1 to 281474976710656"
  no_span        | "--span 0s"                                | "--span must be above 0"
  no_unit        | "--span 5"                                 | "--span isn't valid"
  huge_slack     | "--max-slack 9223372036854775808ns"        | "--max-slack isn't valid"
  negative_slack | "--min-slack -1ns"                         | "--min-slack can't be negative"
  crossed_slack  | "--min-slack 2ms --max-slack 1ms"          | "--min-slack is above --max-slack"
  no_time        | "--time 0s"                                | "--time must be above 0"
  large_no_time  | "--timers 1000000 --span 100s --time 0s"   | "--time must be above 0"
  negative_time  | "--timers 2000000 --span 200s --time -1ms" | "--time has to be a length of time, such as 250ms, 30s or 1h30m"
  no_time_unit   | "--load loose --time 500"                  | "--time has to be a length of time, such as 250ms, 30s or 1h30m"
  time_no_timers | "--timers 0 --time 1ms"                    | "--timers must be 1 to 281474976710656"
  unknown_load   | "--load x"                                 | "--load has to be one of bursty, clustered, loose, patchy, uniform"
}

test "a wrong option is refused" with scenarios {
  mistake = each(Mistake.all)
  with_tool(() => {
    expect run_command(mistake.arguments)
      == CommandResult { exit_code: 2, stderr: "slack-bench: {mistake.message} (see --help)\n" }
  })
}

// The times in the help's sentence "Write a time as …".
fn suggested_times(help: Str) -> List<Text> {
  (_, some(rest)) = help.cut_text("Write a time as ") else panic("the help suggests some times")
  rest.cut_text(".\n").0.replace(" or ", ", ").split_text(", ").map(time => "{time}")
}

test "every option that takes a time accepts each time that the help suggests" with scenarios {
  option = each("--span", "--min-slack", "--max-slack", "--time")
  with_tool(() => {
    for time in suggested_times(run_command("--help").stdout) {
      expect run_command("--timers 1 --min-slack 0s --max-slack 1h {option} {time}").stderr == ""
    }
  })
}
