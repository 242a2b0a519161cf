import ./helpers { trace_of }
import ./trace { Cancel }

test "spaces and tabs separate fields, and blank lines and comments are skipped" {
  trace = trace_of("#\n \t\n\t 5\tset \t#a,1  007 0 \n  #9 set b 9 9\n\n5 set set 5 1")
  expect trace.timers == [Timer { deadline: 7, slack: 0 }, Timer { deadline: 5, slack: 1 }]
  expect trace.name(0) == "#a,1" and trace.name(1) == "set"
}

test "a name may have any other bytes in it" {
  name: List<u8> = ['a', each(u8(0), 11, 12, 13, 0xa0, 0xff), 'b']
  trace = trace_of(concat(["0 set ", name, " 1 1\n0 cancel a\n1 cancel ", name]))
  expect trace.name(0) == name and trace.cancels == [Cancel { timer: 0, at: 1, timers_before: 1 }]
}

test "a cancel or another set is for the name's latest timer, which is only canceled once" {
  text = """
    0 cancel a
    1 set a 10 0
    2 set b 10 0
    3 set a 10 0
    4 cancel a
    5 cancel a
    6 set a 10 0
    7 cancel B
    99 set b 99 0
    """
  expect trace_of(text).cancels == [
    Cancel { timer: 0, at: 3, timers_before: 2 },
    Cancel { timer: 2, at: 4, timers_before: 3 },
    Cancel { timer: 1, at: 99, timers_before: 4 },
  ]
}

test "a set is missed if its window ends before its AT, and not if it ends just then" {
  trace = trace_of("11 set a 10 0\n15 set b 10 5\n16 set c 10 5")
  expect List.filled_by(3, set => trace.timer_number(set)) == [none, 0, none]
  expect List.filled_by(3, set => trace.as_given(set))
    == [Timer { deadline: 10, slack: 0 }] + List.filled(2, Timer { deadline: 10, slack: 5 })
  expect trace.timers == [Timer { deadline: 15, slack: 0 }]
}

test "a cancel of a missed set stops no other name's timer" {
  expect trace_of("9 set a 1 1\n9 set b 20 5\n9 cancel a\n9 set a 20 5").cancels.is_empty()
}

test "a number can be as large as 64 bits, with any number of leading zeros" {
  last = u64.max_value()
  trace = trace_of("0 set a 0 {last}\n{last} set b {"0".repeat(40)}{last} 0\n{last} cancel b")
  expect trace.timers == [Timer { deadline: 0, slack: last }, Timer { deadline: last, slack: 0 }]
}

table Mistake    | line: Str                         | problem: Problem {
  one_field      | "10"                              | :no_event
  unknown        | "10 stop a"                       | :unknown_event
  capitals       | "10 SET a 20 5"                   | :unknown_event
  short_set      | "10 set a 20"                     | :set_fields
  late_comment   | "10 set a 20 5 # why"             | :set_fields
  short_cancel   | "10 cancel"                       | :cancel_fields
  long_cancel    | "10 cancel a 20 5"                | :cancel_fields
  signed_at      | "+10 cancel a"                    | :bad_at
  huge_at        | "18446744073709551616 cancel a"   | :bad_at
  hex_deadline   | "10 set a 0x20 5"                 | :bad_deadline
  spaced_digits  | "10 set a 2_000 5"                | :bad_deadline
  negative_slack | "10 set a 20 -0"                  | :bad_slack
  slack_unit     | "10 set a 20 5ns"                 | :bad_slack
  earlier_set    | "9 set a 20 5"                    | :out_of_order
  earlier_cancel | "9 cancel ghost"                  | :out_of_order
  late_earlier   | "9 set a 8 5"                     | :out_of_order
  late_past_end  | "10 set a 1 18446744073709551615" | :window_too_late
  past_the_end   | "10 set a 18446744073709551615 1" | :window_too_late
}

test "the first bad line is named, counting every line" {
  mistake = each(Mistake.all)
  expect trace_of("# a comment\n10 cancel ghost\n\n{mistake.line}\nworse") fails BadLine {
    number: 4,
    problem: mistake.problem,
  }
}

const some_fields: List<Text> = ["set", "cancel", "#", "0", "7", "18446744073709551615", "", "\n"]

test "any fields are either read or refused" (picks: List<u8>) {
  text = picks.map(pick => some_fields[pick % 8]).join(" ")
  _ = trace_of(text) catch bad {
    expect 1 <= bad.number <= text.count("\n") + 1
    return
  }
}
