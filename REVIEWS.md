# Reviews

## Independent review, 2027-01-07

### What was tried
- All four counts of all five loads, against a model written separately, on 4,171 random shapes.
  They had spans and slacks up to 2^63 - 1, both timer sizes, and sizes around the tree's batches
  and leaves. All agreed.
- Five million timers with many ties, with no slack, and with slacks far above the span. None was
  slow.
- Odd, huge and repeated options, a full disk, a closed output, and loads far too large for memory.
- 150 runs that were stopped and resumed at random. None failed the check on equal rounds.
- Timings of 1 to 2,000,000 timers, with `--time` from 1µs to 3s.
- What each claim that README.md relies on would permit, and two deliberate slips.

### Bugs, both fixed
1. **A short `--time` gave a small load a wrong ratio, with no warning.** `--timers 100 --time 10us`
   gave 3.5 ns for rounding and `8.17x faster`, with a spread of 3%. A long run gives 0.7 ns and
   about 40x. The rest was the cost of timing, which README.md says is flagged.
2. **`--help` suggested a time that `--time` refuses.** It said "Write a time as 500ns", and `--time
   500ns` exited with 2.

### Slips that passed every proof and test, and no longer do
- `measure` could give the 16-byte layout other options than the user's. That's now ruled out by a
  claim.
- `main` could ignore `--time`. That's now tested on a real run.

### For the owner to decide
- **Small loads flatter the tree.** Each pass replays the same timers. For 1,000 uniform ones, the
  tree took 19 ns a timer, and 28 ns when each pass had other timers. Rounding didn't change, and at
  100,000 timers the gap was lost in the noise. Timing several loads in turn would mend it, but a
  row would no longer time just the timers that it counts.
- **A load that's just too large for memory** may be killed by the system, with no message. One
  that's far too large exits with 102. The first wasn't tried, since it would exhaust the machine.
  The bench could estimate its memory and refuse.
- **Rounding's timing depends a little on `--time`** for loads of 100,000 to 500,000 timers. It was
  about a fifth higher with 10ms than with 500ms, probably because a turn of one pass starts with
  the tree's data in the cache. An untimed pass before each turn could even that out, at the cost of
  longer runs.
- **The report doesn't say when timers take 16 bytes.** README.md gives the rule, but someone who
  compares a span of four hours with one of five sees both timings rise with no reason given.

### Gaps that the claims leave
- No claim follows a load into the timed passes, or the tree's count back to its row. The model's
  4,171 shapes covered that path, and found nothing.
- The claims on a load would allow all of its timers to be the same, and those on `Narrow.fitting`
  would allow 16 bytes for every load. Tests rule out both.

## Independent review of traces and late timers, 2027-01-07

### What was tried
- `--fires`, the heading and all four counts, against a model written separately, on 4,000 random
  traces of up to 40,000 events. They had late timers, cancels, reused names, ties, and times around
  2^63 and up to 2^64 - 1. All agreed, as did the 20 given cases.
- Odd numbers, names and line endings, byte-order marks, and options that can't go together.
- A trace that was cut short, doubled, replaced or emptied while being read, or reached through a
  link or a pipe. The program's own output as a trace, and a full or closed output.
- Fifteen traces of up to five million lines, with ties, falling deadlines, constant re-arming,
  every set late, or very long names. The slowest took 6 seconds and 754 MB.
- Timings of traces of 3 to five million sets, with `--time` from 1µs to 500ms.

### Bugs
None found.

### For the owner to decide
- **One timer that's later than its slack still gets the whole trace refused.** `11 set a 10 0`
  exits with 2, even at the end of three million good lines. So does `200 set a 100 50`, even if the
  next line cancels it. The ticket's slow callback can easily outlast a slack, and then the user
  still has to repair the trace by hand. But firing such a timer at its AT would break SPEC.md's
  rule on slack. This is the open question in NOTES.md.
- **The tree's timing grows with a trace's length,** even with at most ten timers pending. One such
  pattern took 67 ns a set for 10,000 sets, 87 ns for 100,000 and 107 ns for five million. README.md
  says that groups stay in the tree once they've fired, which a real scheduler's wouldn't.
- **Where a trace's clock starts can halve the ratio.** One trace gave `131x faster` with times from
  0, and `61x faster` with times since 1970, with the same wakeups. The second needs 16-byte timers.
  README.md gives that rule, but the report doesn't say which size was timed.
- **A trace that's cut inside its last field is taken as whole.** `0 set a 100 50` cut by a byte has
  a slack of 5, and `1 cancel c12` cancels `c1`. The last line may leave out its line ending, so the
  most that the program could do is warn.

### Gaps that the claims leave
- No claim fixes where a cancel falls among the sets. In a scratch copy, `Trace.cancel` put a cancel
  ahead of the set before it. That changed the tree's fire times and passed `stet prove`. Two tests
  caught it.
- No claim says that counting a trace's wakeups can't panic. Only the rounding and the tree's replay
  have that claim.

## Independent review of input, hostile orders and the report's advice, 2027-01-07

### What was tried
- A trace that arrives a byte at a time, through a pipe that doesn't block, or from a terminal, and
  one whose connection is reset. CRLFs at 48 offsets, UTF-16, gzip, and odd file names. A stalled
  reader, a limit on the output's size, and signals while reading, timing and writing.
- About 90 spellings of times, numbers and options. None that was accepted was misread.
- 23 traces of one to three million lines, built to upset a sort, a hash map or the tree. The
  slowest took 3.3 seconds. On the 14 aimed at the sorts, `unmerged` and `fewest` matched a separate
  count.
- Both timer sizes under valgrind, which has no AVX-512. The wakeups and fire times were the same.
- Timings of 1 to 34 million timers, with `--time` up to 40s, and on a shared core. Rounding's was
  of the same order as a loop in C.
- The five loads over 200 seeds, against a generator written separately. The mean counts agreed.
- The 20 given cases, which pass.

### Bugs
None found.

### For the owner to decide
- **The order of the sets can reverse which approach wakes less often.** README.md's example of a
  win for rounding (`clustered`, with 50µs of slack) gives 3,142 wakeups against the tree's 3,510. A
  trace of that shape gave 3,145 against 3,517 in random order, but 3,145 against 2,000 in order of
  deadline, which is how a server with one fixed timeout sets them. For `bursty`, that order took
  `rounding/tree` from 1.41 to 2.81. Generated loads always come in random order. NOTES.md says so,
  but README.md, `--help` and the report don't, so such a user could choose the wrong approach.
- **A cancel that matches no name is never reported,** so a slip in the names changes the counts
  with no warning. Take `0 set a 100 20` and `5 cancel a`, with CRLFs. Passed through
  `printf %s "$(cat FILE)"`, which drops the last LF, it cancels `a` plus a CR, and `a` fires. That
  follows NOTES.md's rules. The heading could count such cancels, as it does late sets.
- **A close `rounding/tree` can depend on the seed.** The default `clustered` row shows 1.02. Over
  200 seeds it ran from 0.97 to 1.05, and rounding woke less often for 16 of them. Timings have a
  spread and `not clear`, but wakeups have neither.
- **A span of a few microseconds or less may have fewer than README.md's 100 bursts.** `--span
  101ns` has 51, and `--span 1001ns` has 91. No real load is likely to be that short.
