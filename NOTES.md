# Notes

## Open questions about the spec
None.

## Rules that must always hold
A timer's window runs from its soft deadline to that plus its slack. A late timer's opens at its AT
instead, and ends at the same time: being late uses up slack, and never adds any. A set whose
window ends before its AT is missed.

1. A timer that's missed, or canceled in time, never fires. Under either approach, every other timer
   fires exactly once, inside its own window, and so never before it's set.
2. A rounded timer fires on the coarsest boundary in its window: no time there has more trailing
   zero bits. The fast rounding finds the same one as clearing bits one at a time.
3. A missed set leaves every count of wakeups, and every other timer's fire times, as a cancel of
   its name would.
4. An approach's wakeups are the number of its different fire times, which for a trace are those
   that `--fires` lists. They're never below `fewest`, which is the least that any schedule could
   have if it fires no timer before it's set.
5. The comparison is fair. Both approaches get the same timers, a row counts the timers that it
   times, the report names the size of timer that was timed, and the same options give the same
   timers on every run.
6. The approaches are timed in turns, and all of a row's timings and spreads come from the same
   rounds. Each timing is of its own approach, on all of the timers. A short `--time` gives fewer
   rounds, and never lets the clock's own cost swamp a timing.
7. A row's ratio always agrees with its two timings. It's the larger over the smaller, and says
   "faster" only if rounding's is the smaller, and "slower" only if it's the larger.

## Other rules
- A window includes both of its ends, so two windows that only touch can share a wakeup, and a late
  timer that's set at the very end of its window is due at that time.
- Time 0 has 64 trailing zero bits, so a timer whose window opens at 0 rounds to 0.
- The tree takes timers one at a time, and never moves one to another group, so it may wake more
  often than the best schedule.
- All of a generated load's timers are set before any fires.
- Deadlines are from 0 up to, but not including, `--span`. Each slack is drawn evenly from
  `--min-slack` to `--max-slack`, both included.
- The span and the slacks are whole nanoseconds below 2^63, so every generated window fits in 64
  bits. A fraction of a nanosecond is dropped.
- `--time` is whole microseconds. A fraction of one is refused, with that as the reason.
- If `--min-slack` is above `--max-slack`, the message shows both, and says if one is a default.
- Loads are reported once each, from bursty to uniform, however `--load` names them. Leaving one
  out doesn't change another's timers.
- Loads are timed one after another, never side by side.
- A round is whole passes over the load, so 100 rounds can add up to less than `--time`, and six to
  more.
- A row's ratio is taken before its timings are rounded for printing. It's `not clear` if, round by
  round, the two are typically within 5%, or too many rounds point the other way. A tie is
  `not clear (1.00x)`.
- `rounding/tree` is `-` if the tree has no wakeups.
- A load or a trace of 2^32 timers or more gets 16-byte ones. In choosing the size, a late timer
  counts as its AT and the slack that it has left, and a missed set doesn't count.
- A trace's timings are per set that isn't missed, and if every set is missed, the report ends after
  the wakeups. The tree's includes each timer's first cancel, and a count of each group's timers, so
  it's a little higher than for a load even with no cancels.
- Nothing is timed for firing, so a group that has fired stays in the tree. No timer can join it.
- A trace's lines are bytes, so a name needn't be UTF-8. A CR is part of its field unless an LF
  follows. A byte-order mark at the very start is skipped.
- A number in a trace may have leading zeros, which `--fires` leaves out. It can't have a sign.
- `--fires` lists a late set's DEADLINE and SLACK as the trace gave them. The heading counts it as
  late even if it's canceled.
- A missed set stays missed if it's canceled later, and that cancel isn't unmatched. The heading
  counts the set as a timer, as late and as missed.
- An unmatched cancel is still an event, so no later AT may be below its own. `--fires` has no
  heading to count it in.
- An option that only shapes generated loads is refused with `--trace` even at its default value.
- `--time` is still checked with `--no-timing` or `--fires`, and then has no effect. Nor has
  `--no-timing` with `--fires`.
- The exit code is 2 for a wrong option or trace, 1 if the report or the list can't be written, and
  102 if the system refuses the memory for the timers. A load or a trace that's just too large may
  be killed by the system instead.
