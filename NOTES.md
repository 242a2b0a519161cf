# Notes

## Open questions about the spec
- **Does merging two windows keep their union or their overlap?** Their overlap. A union could put
  a fire time outside a timer's own window, which the spec forbids.
- **Does the tree see all the timers at once?** No. It takes them one at a time, as an event loop
  would, and never moves a timer to another group. So it may wake more often than the best
  schedule. It does read ahead to prefetch memory, which changes its timing but no timer's group.
- **May loads be timed side by side, to finish sooner?** No. With four at once, both approaches
  measured about 30% slower, or worse. So a run takes about `--time` for each approach on each load,
  however fast the code is.
- **What if the deadline plus the slack doesn't fit in 64 bits?** There is no such timer, and no
  options can generate one.

## Rules that must always hold
1. A rounded timer never fires before its soft deadline, or after that plus its slack.
2. A rounded timer fires on the coarsest boundary in its window: no time there has more trailing
   zero bits.
3. The fast rounding gives the same expiry as clearing bits one at a time.
4. The tree gives every timer a fire time inside its own window.
5. The wakeups that are reported are the number of different fire times.
6. The comparison is fair: both approaches get the same timers, and the same options give the same
   timers on every run.
7. The two approaches are timed in turns, over the same rounds. Both timings and both spreads in a
   row come from those rounds.
8. A row's ratio always agrees with its two timings. It's the larger over the smaller, and says
   "faster" only if rounding's is the smaller, and "slower" only if it's the larger.

## Other rules
- A window includes both of its ends, so two windows that only touch can share a wakeup.
- Time 0 has 64 trailing zero bits, so a timer whose deadline is 0 rounds to 0.
- A timer that overlaps several groups joins the earliest. A group fires at the end of its window.
- All of a load's timers are set before any fires, in random order, and none is canceled.
- Deadlines are from 0 up to, but not including, `--span`. Each slack is drawn evenly from
  `--min-slack` to `--max-slack`, both included.
- The span and the slacks are whole nanoseconds below 2^63. A fraction of a nanosecond is dropped.
- Loads are reported once each, from bursty to uniform, however `--load` names them. Leaving one
  out doesn't change another's timers.
- A load's timing ends for both approaches together: once either has had `--time` and there have
  been six rounds, or else after the hundredth. The warm-up doesn't count. A round is whole passes
  over the load, so 100 can add up to less than `--time`, and six to more.
- The exit code is 2 for a wrong option, 1 if the report can't be written, and 102 if the timers
  don't fit in memory.
