# Slack Rounding Bench

This program helps the author of an event loop or a job scheduler choose how to make nearby timers
fire together, so that the machine wakes less often. Each timer has a soft deadline and a slack that
it will tolerate, and may fire at any time in its window, from the deadline to that plus the slack.
The program compares two ways to pick that time:

- **Rounding** moves each timer to the time in its window with the most trailing zero bits, where
  others are likely to land too. It never looks at another timer.
- **The tree** keeps a window for each group of timers. A new timer joins the earliest group that it
  overlaps, whose window shrinks to the overlap, or else starts a group. A group fires at the end of
  its window.

It tells you how many wakeups each approach causes and how long each takes, either on loads that it
generates or on a trace of your own timers.

## Compare them on generated loads

    stet build -o tmp/slack-bench
    tmp/slack-bench

The run takes about five seconds. You'll get the same wakeups as these, and your own timings.

    100,000 timers over 10s, with 50µs to 1ms of slack, set in random order (seed 1)

    Wakeups
    load       unmerged  rounding    tree  fewest  rounding/tree
    bursty       99,510       532     403     200           1.32
    clustered    99,950     1,945   1,916   1,185           1.02
    loose        99,993     9,486   7,864   5,935           1.21
    patchy      100,000    25,042  18,308  15,597           1.37
    uniform     100,000    36,831  25,782  23,022           1.43

    Nanoseconds per timer (8-byte timers)
    load       rounding  spread   tree  spread  rounding is
    bursty         0.47    4.2%  12.65    4.1%  26.94x faster
    clustered      0.47    2.8%  11.21    3.8%  23.91x faster
    loose          0.46    3.2%  13.37    3.4%  29.26x faster
    patchy         0.45    2.4%  16.78    2.6%  37.07x faster
    uniform        0.45    3.4%  19.40    2.9%  42.68x faster

Find the row that's most like your timers, from tight bursts to an even spread. The first table
counts wakeups. `unmerged` is what you'd have if each timer fired at its deadline, and `fewest` is
the best that any schedule could do. Where `rounding/tree` is above 1, the tree wakes the machine
less often. The second table gives the time that it takes to pick one timer's fire time. So on the
`uniform` load, rounding wakes the machine 1.43 times as often as the tree, but is some 40 times as
fast.

To try a load like your own, set `--timers`, `--span`, `--min-slack` and `--max-slack`. `--help`
lists all of the options.

## Compare them on your own timers
A real event loop cancels or re-arms most of its timers, which the generated loads never do. To
measure yours, write a line for each event, as `AT set NAME DEADLINE SLACK` or `AT cancel NAME`. AT
is when the event happened, and all times are in nanoseconds.

    cat > tmp/timers.txt <<END
    0 set early 100 20
    115 cancel early
    300 set idle 500 30
    400 set idle 600 50
    END
    tmp/slack-bench --trace tmp/timers.txt --no-timing

The report reads as it does for a load. Leave out `--no-timing` to get the timings too.

    3 timers from the trace

    Wakeups
    load   unmerged  rounding  tree  fewest  rounding/tree
    trace         2         2     1       1           2.00

To see why the counts differ, list each set's fire times in place of the report:

    tmp/slack-bench --trace tmp/timers.txt --fires

Rounding fired `early` at 112, while the tree held it long enough for the cancel at 115 to stop it.
Setting `idle` again canceled its first timer.

    name deadline slack rounding tree
    early 100 20 112 canceled
    idle 500 30 canceled canceled
    idle 600 50 640 650

## What's proved, and what's only tested
The compiler proves the following of the code that the program runs, for all inputs:

- Under either approach, no timer fires before its deadline, beyond its slack, or before it's set.
- Rounding picks the time in the window with the most trailing zero bits. The fast way that it does
  so gives the same time as clearing bits one at a time.
- The tree groups and fires timers as this page describes, with or without cancels. It always
  finishes, and neither it nor rounding can panic.
- In a trace, a timer fires at most once, and never after a cancel for it. It only goes unfired if
  it's canceled by the end of its window, or if that window had ended before it was set.
- Each count of wakeups is the number of different fire times. Some schedule has `fewest` wakeups,
  and none has fewer.
- A generated load has as many timers as were asked for, each within the span and the slacks, and a
  row counts the timers that were generated for timing it.
- A trace's counts of sets, late sets and missed sets are right. Each set keeps the deadline and
  slack that it was given, and leads to its own timer.
- A timed pass runs one approach, once, on every timer that it's given. The size of timer that's
  kept with the timings is that of every pass.

The proofs start once the options and any trace have been read, and end before anything is printed.
They can't follow timers through the timing library, and say nothing of speed or memory. So these
are only tested:

- Reading the options and a trace, and refusing bad ones. That includes matching a cancel or a
  repeated set to its name's latest timer, keeping it in its place, and counting unmatched cancels.
- That a missed set otherwise acts just as a cancel of its name would.
- That the timers reach the timed passes unchanged, and that a generated load's `tree` count gets
  back to its row.
- That the approaches take turns and stop together, that each timing is accurate and is of its own
  approach, and that a ratio agrees with its timings.
- How bursty each load is, and that a seed repeats its timers.
- That the tree stays shallow, and has `fewest` wakeups on timers in order of deadline, if none is
  canceled.
- That each figure is printed in the right place.

The tests also compare the tree with slow, plain models, and `fewest` with a search of every
schedule. Every run checks that each timed pass covers all of the timers, and that both approaches
have the same number of rounds.

## Before you rely on a result
**The order of the timers matters to the tree.** Generated timers are set in random order. In order
of deadline, as a server with one fixed timeout would set them, the tree's wakeups equal `fewest` if
nothing is canceled, and the other counts don't change. That can reverse the answer. With `--load
clustered --min-slack 50us --max-slack 50us`, rounding has 3,142 wakeups, and the tree has 3,510 in
random order but 2,000 in order of deadline.

**A close `rounding/tree` can depend on the seed.** The default `clustered` row runs from 0.97 to
1.05 over seeds 1 to 200, so try a few values of `--seed`.

**A load is up to 100 bursts.** They fill 0.1% of the span in `bursty`, 1% in `clustered`, 10% in
`loose`, 50% in `patchy` and all of it in `uniform`. A span below 10µs can have fewer than 100:
`--span 101ns` has 51.

**A timing is the median of many rounds,** and `spread` is their interquartile range in that one
run. The approaches take turns in each round, for about 100µs or more each. After a warm-up, both
stop once either has had `--time` and there have been six rounds, or else after the hundredth. The
shorter `--time` is, the more a busy moment can shift a row. The last column says `not clear` if the
rounds don't bear out the ratio, and `too short to tell` if a timing is near the clock's own cost.

**A timing only covers picking the fire times,** for a stream of timers. A loop that sets one timer
at a time would pay more for each, and rounded timers would also need a queue to fire them in order,
a job that the tree could do itself. With a few thousand timers or fewer, the processor learns the
tree's branches, and its timing can be up to a third too low. A trace's timings leave out reading it
and looking up names, but include the tree's work on cancels.

**Large times are slower.** A timer takes 8 bytes if the bits of the span, or a trace's latest
deadline, and of the largest slack add up to 64 at most, as for four hours and 1ms. Otherwise it
takes 16, which slows both approaches and can halve the ratio. The table's title gives the size.

**Large runs take seconds.** Ten million timers over 10s take about 7 seconds and 160 MB. A trace of
five million lines takes about 5 seconds and 400 MB, or some 600 MB if every name is new or every
set is late.

## The rules of a trace
`--trace -` reads standard input. `--trace` can't be used with `--load`, `--timers`, `--span`,
`--min-slack`, `--max-slack` or `--seed`.

Spaces or tabs separate the fields, and lines end in LF or CRLF. Blank lines are skipped, and so are
those whose first field starts with `#`. A name is any field, and a number is decimal digits, up to
2^64 - 1. A line's AT can't be below the previous event's, and its DEADLINE plus its SLACK can't be
above 2^64 - 1. A trace is refused, with exit code 2, if it can't be read, has no set, or has a bad
line, and the first bad line is named.

Events happen in the order of their lines. Those at time T come before any timer fires at T, and
timers that are left at the end still fire.

- **A cancel** stops its name's latest timer, unless that has fired, and setting a name again
  cancels it first. In the tree, the timer leaves its group, whose window doesn't widen again, and a
  group with no timers left is gone. Only timers that fire cause wakeups, in every column. For
  `fewest`, a schedule may hold a timer back for a cancel that comes by the end of its window.
- **A cancel is unmatched** if no earlier line set its name. It stops nothing, and may be a slip in
  the name.
- **A set is late** if its DEADLINE is before its AT. Its window opens at its AT, which is when
  `unmerged` fires it, and still ends at DEADLINE plus SLACK. So `110 set b 90 50` may fire from 110
  to 140.
- **A late set is missed** if its whole window has gone by, as in `141 set b 90 50`. It cancels its
  name's latest timer like any set, but never fires and isn't timed. `--fires` lists it as
  `b 90 50 missed missed`.

The heading counts each of the last three, unless there are none, as in `1,200 timers from the
trace, 1,003 set late, 40 missed, 2 unmatched cancels`.
