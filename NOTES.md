# Notes

## Open questions about the spec
None.

## Rules that must always hold
A timer's window runs from its soft deadline to that plus its slack. A late timer's opens at its AT
instead, and ends at the same time: being late uses up slack, and never adds any. A set whose
window ends before its AT is missed.

1. A rounded timer never fires before its soft deadline, or after that plus its slack.
2. A rounded timer fires on the coarsest boundary in its window: no time there has more trailing
   zero bits.
3. The fast rounding gives the same expiry as clearing bits one at a time.
4. The tree gives every timer that fires a time inside its own window.
5. The wakeups that are reported are the number of different fire times, and `fewest` is the least
   that any schedule could have, if it fires no timer before it's set.
6. The comparison is fair: both approaches get the same timers, a row counts the timers that it
   times, and the same options give the same timers on every run.
7. The two approaches are timed in turns, over the same rounds. Both timings and both spreads in a
   row come from those rounds, and each timing is of its own approach, on all of the timers.
8. A row's ratio always agrees with its two timings. It's the larger over the smaller, and says
   "faster" only if rounding's is the smaller, and "slower" only if it's the larger.
9. A short `--time` gives fewer rounds. It never lets the clock's own cost swamp a timing.
10. A timer that's missed, or canceled in time, never fires. Every other fires exactly once, inside
    its own window, and on the coarsest boundary there if it's rounded.
11. An approach's wakeups for a trace are the number of different fire times that `--fires` lists
    for it, and never below `fewest`.
12. No timer fires before it's set, under either approach.
13. Accepting late timers changes no wakeup or fire time of a trace that has none.
14. A missed set leaves every count of wakeups, and every other timer's fire times, as a cancel of
    its name would.
15. The timer size that the report names is the one that was timed.

## Other rules
- A window fits in 64 bits. No options can generate a timer whose deadline plus its slack doesn't,
  and a trace that has one is refused.
- A window includes both of its ends, so two windows that only touch can share a wakeup.
- A late timer that's set at the very end of its window is due at that time.
- Time 0 has 64 trailing zero bits, so a timer whose window opens at 0 rounds to 0.
- The tree takes timers one at a time, and never moves one to another group, so it may wake more
  often than the best schedule. It may read ahead to prefetch, which changes no timer's group.
- A timer that overlaps several groups joins the earliest. A group fires at the end of its window.
- All of a generated load's timers are set before any fires, and none is canceled.
- Deadlines are from 0 up to, but not including, `--span`. Each slack is drawn evenly from
  `--min-slack` to `--max-slack`, both included.
- The span and the slacks are whole nanoseconds below 2^63. A fraction of a nanosecond is dropped.
- `--time` is whole microseconds. A fraction of one is refused, with that as the reason.
- If `--min-slack` is above `--max-slack`, the message shows both, and says if one is a default.
- Loads are reported once each, from bursty to uniform, however `--load` names them. Leaving one
  out doesn't change another's timers.
- Loads are timed one after another, never side by side.
- A load's timing ends for both approaches together: once either has had `--time` and there have
  been six rounds, or else after the hundredth. The warm-up doesn't count. A round is whole passes
  over the load, so 100 can add up to less than `--time`, and six to more.
- However short `--time` is, each approach makes enough passes in a round to fill about 100µs.
- A trace's lines are bytes, so a name needn't be UTF-8. Only spaces and tabs separate fields, and a
  CR is part of its field unless an LF follows. A byte-order mark at the very start is skipped.
- A number in a trace may have leading zeros, which `--fires` leaves out. It can't have a sign.
- An unmatched cancel is still an event, so no later AT may be below its own. `--fires` has no
  heading to count it in, and a trace that has only cancels is refused for having no set.
- An option that only shapes generated loads is refused with `--trace`, even at its default value.
- `--time` is still checked with `--no-timing` or `--fires`, and then has no effect. Nor has
  `--no-timing` with `--fires`.
- The exit code is 2 for a wrong option or trace, 1 if the output can't be written, and 102 if the
  system refuses the memory for the timers. A load or a trace that's just too large may be killed by
  the system instead.
