# Slack Rounding Bench

Compares two ways to make timers with nearby deadlines fire together, so that a machine wakes less
often. Each timer has a window, from its soft deadline in nanoseconds to that plus its slack.

- **Rounding** moves each expiry to the time in its window with the most trailing zero bits. It
  never looks at another timer.
- **The tree** keeps a window for each group of timers, in a B+ tree. A new timer joins a group
  that it overlaps, whose window shrinks to the overlap, or else starts a group.

The bench generates loads from bursty to uniform, counts each approach's wakeups, and times both. It
can also replay a trace of your own timers, with their cancels.

## Running it

    stet build -o tmp/slack-bench
    tmp/slack-bench

That takes about five seconds. The same options always give the same wakeups, and the timings depend
on the machine.

    100,000 timers over 10s, with 50µs to 1ms of slack, set in random order (seed 1)

    Wakeups
    load       unmerged  rounding    tree  fewest  rounding/tree
    bursty       99,510       532     403     200           1.32
    clustered    99,950     1,945   1,916   1,185           1.02
    loose        99,993     9,486   7,864   5,935           1.21
    patchy      100,000    25,042  18,308  15,597           1.37
    uniform     100,000    36,831  25,782  23,022           1.43

    Nanoseconds per timer (8-byte timers)
    load       rounding  spread   tree  spread  rounding is
    bursty         0.47    4.2%  12.65    4.1%  26.94x faster
    clustered      0.47    2.8%  11.21    3.8%  23.91x faster
    loose          0.46    3.2%  13.37    3.4%  29.26x faster
    patchy         0.45    2.4%  16.78    2.6%  37.07x faster
    uniform        0.45    3.4%  19.40    2.9%  42.68x faster

- `unmerged` is the wakeups if each timer fired at its soft deadline, and `fewest` is the best that
  any schedule could do. Where `rounding/tree` is above 1, the tree wakes the machine less often.
- Generated timers are set in random order. Of the wakeups, order changes only the tree's. In order
  of deadline, as a server with one fixed timeout would set them, they equal `fewest` if nothing is
  canceled. So compare `rounding` with that column if your timers come in order.
- A timing is the median of many rounds, and `spread` is their interquartile range. It covers
  choosing a fire time for every timer, allocation included. It leaves out the queue that a
  scheduler needs to fire rounded timers in order, a job that the tree could also do.
- The approaches take turns in every round, so all of a row's figures come from the same rounds.
  After a warm-up, both stop once either has had `--time` and there have been six rounds, or else
  after the hundredth. A turn lasts about 100µs or more, however short `--time` is.
- `rounding is` gives the larger of the row's two timings over the smaller, taken before they're
  rounded for printing. It says `faster` if rounding's is the smaller, and `slower` if it's the
  larger.
- The ratio is shown as `not clear (1.02x faster)` if the rounds don't bear it out: round by round,
  the two are typically within 5%, or too many rounds point the other way. A tie is
  `not clear (1.00x)`. A timing that's near the clock's own cost gives `too short to tell`.
- Both timings are for a stream of timers. Rounding does several at once where the processor can,
  and the tree prefetches the leaves of the next few. A loop that sets one timer at a time would pay
  more for each.
- Every pass replays the same timers. With a few thousand or fewer, the processor learns the tree's
  branches, and its timing can be up to a third lower than it would be on new timers.
- `spread` only covers one run. The shorter `--time` is, the more a busy moment can shift a row.
- A timer takes 8 bytes if the span's and the largest slack's bits add up to 64 at most, as for four
  hours and 1ms. Otherwise it takes 16, and both approaches are slower, which can halve the ratio.
  The table's title says which size was timed.
- `--no-timing` skips the timing, and ends the report after the wakeups.
- Each load has 100 bursts. They fill 0.1% of the span in `bursty`, 1% in `clustered`, 10% in
  `loose`, 50% in `patchy` and all of it in `uniform`.

To try a load like your own, set its size, span and slack. `--help` lists the options. In this one,
the order decides which approach wakes less often:

    tmp/slack-bench --load clustered --timers 100000 --span 10s --min-slack 50us --max-slack 50us

Rounding has 3,142 wakeups in any order. The tree has 3,510 in the load's random order, but only
2,000 in order of deadline.

Two million timers over 200s take about 3.5 seconds for all five loads, and 55 MB. Most of that is
`--time`, which is half a second for the tree on each load. Rounding then costs 1.2 to 1.4 ns a
timer, and is 10 to 26 times as fast as the tree. Ten million timers over 10s take about 7 seconds
and 160 MB.

## Replaying your own timers
No generated timer is canceled, but a real event loop cancels or re-arms most of its own. `--trace
FILE` replays yours in place of the loads, and `-` is standard input. Each line is an event:

    AT set NAME DEADLINE SLACK
    AT cancel NAME

Spaces or tabs separate the fields, and lines end in LF or CRLF. Blank lines are skipped, and so are
those whose first field starts with `#`. A name is any field. Numbers are nanoseconds in decimal
digits, up to 2^64 - 1.

    $ cat timers.txt
    0 set early 100 20
    115 cancel early
    300 set idle 500 30
    400 set idle 600 50
    $ tmp/slack-bench --trace timers.txt --no-timing
    3 timers from the trace

    Wakeups
    load   unmerged  rounding  tree  fewest  rounding/tree
    trace         2         2     1       1           2.00
    $ tmp/slack-bench --trace timers.txt --fires
    name deadline slack rounding tree
    early 100 20 112 canceled
    idle 500 30 canceled canceled
    idle 600 50 640 650

- Events happen in the order of their lines. Those at time T come before any timer fires at T, and
  timers that are left at the end still fire.
- A cancel stops its name's latest timer, unless that has fired. So it may be in time for one
  approach and too late for the other. Setting a name again cancels it first.
- A cancel is unmatched if no earlier line set its name, even as a missed timer. It stops nothing,
  and may be a slip in the name, so the heading counts each one. A trace that starts while timers
  are pending can have some too.
- The heading gives its counts in this order, and leaves out any that's 0:
  `1,200 timers from the trace, 1,003 set late, 40 missed, 2 unmatched cancels`.
- A canceled timer leaves its group in the tree, whose window doesn't widen again. A group with no
  timers left is gone.
- Only timers that fire cause wakeups, in `unmerged` too. For `fewest`, a schedule may hold a timer
  back for a cancel that comes by the end of its window. `rounding/tree` is `-` if the tree has no
  wakeups.
- `--fires` times nothing, and lists each set's fire times in place of the report.
- Timings are per set that isn't missed. They leave out reading the trace and looking up names. The
  tree's includes its work on each timer's first cancel, and a count of each group's timers, so it's
  a little higher than for a generated load even with no cancels. Rounding has no work to do for a
  cancel.
- As with a load, nothing is timed for firing, so a group that has fired stays in the tree. A timer
  takes 8 bytes if the latest deadline's and the largest slack's bits add up to 64 at most. For
  that, a late timer counts as its AT and the slack that it has left.

A trace is refused, with exit code 2, if it can't be read, has no set, or has a bad line. The first
such line is named. Besides having the form above, a line's AT can't be below the previous event's,
and its DEADLINE plus its SLACK can't be above 2^64 - 1. `--trace` can't be used with `--load`,
`--timers`, `--span`, `--min-slack`, `--max-slack` or `--seed`.

Five million lines of a server's timeouts take about 5 seconds and 360 MB. With a new name on every
line, they take about 7 seconds and 550 MB. If every set is late, add about 220 MB.

### Late timers
A timer is late if its DEADLINE is before its AT. It's already due, so its window opens at its AT.
The window still ends at DEADLINE plus SLACK, so `110 set b 90 50` may fire from 110 to 140.

- With that window, it's rounded, grouped, canceled and timed like any other timer. It can't join a
  group that has already fired.
- `unmerged` takes it as firing at its AT, and `fewest` is the least of any schedule that fires no
  timer before it's set.
- `--fires` lists its DEADLINE and SLACK as the trace gave them.
- The heading counts the late sets, canceled or not.

### Missed timers
A set is missed if its DEADLINE plus its SLACK is below its AT, as in `141 set b 90 50`. It could
only fire before it's set, or beyond its slack, so it never fires.

- Like any set, it first cancels its name's latest timer. It joins no group, and adds no wakeup.
- `--fires` lists it in its place, as `b 90 50 missed missed`, even if it's canceled later.
- The heading counts it as a timer, as late and as missed.
- It isn't timed, and has no effect on the size of the timers that are. If every set is missed, the
  report ends after the wakeups.

## What's proved
These are proved of the functions that the program runs, whether a timer takes 8 bytes or 16.

**Rounding,** for every timer whose window fits in 64 bits:
- A rounded expiry is never before the soft deadline, or after that plus the slack.
- No time in the window has more trailing zero bits than the rounded expiry.
- The fast rounding gives the same expiry as the reference, which clears one bit at a time, and
  neither can panic.

**The tree,** for any such timers, in any order, with no cancels:
- Every timer gets a fire time inside its own window.
- A timer joins the earliest group that it overlaps, or starts one if there's none, and each group
  fires at the end of its window. Reading ahead changes none of that.
- It always finishes, and can't panic. With 8-byte timers that's for fewer than 2^32 of them, and a
  larger load gets 16-byte ones.
- Its count of wakeups is the number of different fire times.

**The loads and their counts,** for any size, span, slacks and seed:
- A load has as many timers as were asked for, each within the span and the slacks.
- A timer is only packed into one word if it fits, and is the same when it's unpacked.
- The fast division that makes the bursts gives the same result as plain division.
- A row's `unmerged`, `rounding` and `fewest` are counted on the timers that are generated for
  timing that load.
- `unmerged` is the number of different deadlines among them, and `rounding` of different rounded
  expiries.
- Some schedule fires them all inside their windows with `fewest` wakeups, and none has fewer.
- Generating and counting them can't panic.

**A trace,** for any that's accepted, once it has been read:
- A set is missed just if its DEADLINE plus its SLACK is below its AT. It gets no timer, so it has
  no fire time and is in no count of wakeups. Every other set gets one, and the rest is about those.
- Under either approach, no timer fires before it's set, before its DEADLINE, or after that plus
  its SLACK.
- A late timer's window is from its AT to its DEADLINE plus its SLACK, and any other timer is
  scheduled just as it was given. The rules below are about those windows.
- Under either approach, a timer only fires inside its own window, and before any cancel for it. It
  has one fire time or none, and only has none if a cancel came by the end of its window.
- A rounded timer fires on the coarsest boundary in its window, unless it's canceled by then.
- The tree follows its rules above for joining and firing groups. A timer that's canceled in time
  leaves its group, whose window doesn't widen again. Nothing joins a group with no timers left.
- The tree always finishes, and can't panic, with the same limit on 8-byte timers.
- `rounding` and `tree` are the number of different fire times that are worked out for `--fires`.
- `unmerged` is the number of different times at which a window opens, among the timers that aren't
  canceled by then.
- Some schedule has `fewest` wakeups, and none has fewer. The other three counts are never below it.
- The counts of all the sets, the late ones and the missed ones are right, and each set's DEADLINE
  and SLACK are kept as they were given.

**What's timed:** a pass for an approach runs that approach once and the other not at all, and gives
that approach's fire time to every timer that it's passed. For a trace, the tree's pass follows all
the cancels that it's passed too. The size of timer that's kept with the timings is that of every
timed pass.

### Where the proofs stop
- They can't follow timers through extra/timing, so it's only tested that a load or a trace reaches
  the timed passes unchanged. A generated load's `tree` count comes from those passes, or from one
  untimed pass with `--no-timing`, and its way back to its row is only tested too.
- They start once the options and any trace are read, and end before the report or the list is laid
  out. So it's only tested that a cancel finds its name's latest timer, and that setting a name
  again cancels that timer, even if the set is missed.
- It's only tested that each cancel keeps its place among a trace's sets. A misplaced one could
  change the tree's groups and wakeups, though no timer would fire outside its window.
- They say nothing about speed, or running out of memory.

## What's checked on every run
- Each timed pass gives a fire time for every timer that was handed to extra/timing.
- Both approaches have the same number of rounds.

## What's only tested
- That each column has the time of its own approach's passes. That's tested with a fake clock, and
  on real runs by checking that rounding is far faster on the default loads.
- That a timing is within 1% of what its passes take, on a fake clock that's slow to read.
- That the approaches take turns on the same timers, and stop together after the right round.
- That a row's ratio agrees with its two timings, on generated rounds and on real ones.
- That the tree stays shallow and about half full, if nothing is canceled.
- Reading a trace, refusing a bad one, its heading, and the lines that `--fires` prints.
- That a missed set leaves the wakeups and the other fire times as a cancel of its name would.
- The count of unmatched cancels.
- That traces with no late timer have the wakeups and fire times that they had before late ones were
  accepted.
- That in order of deadline, with no cancels, the tree's wakeups equal `fewest`.
- How much of the span the bursts fill, that every slack is used, and that a seed repeats its timers
  and another changes them.
- The options, their messages and the help.
- That each count and timing reaches the right column of the report, and the timers' size its title.

The tree is also compared with a model that tries every group, and on larger loads with a sorted
list. On traces, it's compared with a model that fires each group as time passes it. `fewest` is
compared with a search of every schedule for small windows, with cancels and without. Both of those
comparisons include late and missed timers.
