# Slack Rounding Bench

Compares two ways to make timers with nearby deadlines fire together, so that a machine wakes less
often. Each timer has a window, from its soft deadline in nanoseconds to that plus its slack.

- **Rounding** moves each expiry to the time in its window with the most trailing zero bits. It
  never looks at another timer.
- **The tree** keeps a window for each group of timers, in a B-tree. A new timer joins a group that
  it overlaps, whose window shrinks to the overlap, or else starts a group.

The bench generates loads from bursty to uniform, counts each approach's wakeups, and times both.

## Running it

    stet build -o tmp/slack-bench
    tmp/slack-bench

That takes about six seconds. The same options always give the same wakeups, and the timings depend
on the machine.

    100,000 timers over 10s, with 50µs to 1ms of slack (seed 1)

    Wakeups
    load       unmerged  rounding    tree  fewest  rounding/tree
    bursty       99,510       532     403     200           1.32
    clustered    99,950     1,945   1,916   1,185           1.02
    loose        99,993     9,486   7,864   5,935           1.21
    patchy      100,000    25,042  18,308  15,597           1.37
    uniform     100,000    36,831  25,782  23,022           1.43

    Nanoseconds per timer
    load       rounding  spread   tree  spread  rounding is
    bursty         1.41    4.7%  26.77    3.1%  19.05x faster
    clustered      1.44   32.6%  35.14    7.0%  24.56x faster
    loose          1.40   33.8%  43.87   13.6%  31.39x faster
    patchy         1.42   44.8%  61.73   22.4%  43.77x faster
    uniform        1.42   13.4%  75.76    9.1%  53.31x faster

- `unmerged` is the wakeups if each timer fired at its soft deadline, and `fewest` is the best that
  any schedule could do. Where `rounding/tree` is above 1, the tree wakes the machine less often.
- A timing is the median of many rounds, and `spread` is their interquartile range. It covers
  choosing a fire time for every timer, allocation included. It leaves out the queue that a
  scheduler needs to fire rounded timers in order, a job that the tree could also do.
- Each load has 100 bursts. They fill 0.1% of the span in `bursty`, 1% in `clustered`, 10% in
  `loose`, 50% in `patchy` and all of it in `uniform`.

To try a load like your own, set its size, span and slack. `--help` lists the options. In this one,
rounding is faster and also wakes less often:

    tmp/slack-bench --load clustered --timers 100000 --span 10s --min-slack 50us --max-slack 50us

Ten million timers take about half a minute for each load, and 460 MB.

## What's proved
For every timer whose window fits in 64 bits:
- A rounded expiry is never before the soft deadline, or after that plus the slack.
- No time in the window has more trailing zero bits than the rounded expiry.
- The fast rounding gives the same expiry as the reference, which clears one bit at a time, and
  neither can panic.
- When tree coalescing returns, every timer has a fire time inside its own window.
- Counting a list of fire times gives the number of different times in it.

## What's only tested
- That the tree finds the earliest overlapping group, stays balanced and doesn't panic. It's
  compared with a model that tries every group. Its indexes are checked at run time.
- That `fewest` is the best possible, against a search of every schedule for small windows.
- The shape of the loads, and that a seed repeats them.
- The options, and that each count and timing reaches the right column of the report.
