#!/bin/sh
# Replays traces of millions of lines through the built program, $PROGRAM.
set -eu

# Prints two million random events, from the time START on. Each comes less than GAP after the last,
# and is for one of NAMES names. A fifth of them are cancels, and the rest are sets. SET is awk code
# that chooses a set's deadline and slack, and CANCEL, if it's given, may change a cancel's name.
#
# Usage: random_trace START GAP NAMES SET [CANCEL]
random_trace() {
  awk -v now="$1" -v gap="$2" -v names="$3" '
    function below(n) { state = state * 48271 % 2147483647; return state % n }
    function choose_timer() { '"$4"' }
    function change_name() { '"${5-}"' }
    BEGIN {
      state = 1
      for (i = 0; i < 2000000; i++) {
        now += below(gap); name = "conn" below(names)
        if (below(5) == 0) {
          change_name()
          printf "%.0f cancel %s\n", now, name
        } else {
          choose_timer()
          printf "%.0f set %s %.0f %d\n", now, name, deadline, slack
        }
      }
    }'
}

# Half a minute of a server's timeouts. Each event cancels or re-arms one of 20,000 connections.
random_trace 0 30000 20000 \
  'deadline = now + below(1000000000); slack = 50000 + below(950000)' > server

# These counts are from a separate, plain model.
"$PROGRAM" --trace server > report
sed -n 1,5p report > counts
diff - counts <<'END'
1,600,375 timers from the trace, 4,908 unmatched cancels

Wakeups
load   unmerged  rounding     tree  fewest  rounding/tree
trace   524,191   142,763  145,419  89,083           0.98
END

# None of the timed work was optimized away, and each column has its own approach's time.
awk 'NR == 9 { found = $1 == "trace" && $2 >= 0.05 && 2 * $2 < $4 } END { exit !found }' report ||
  { echo "wrong timings:"; cat report; exit 1; }

# The list has a line for each set, each fire time is in its window, and the wakeups agree.
cat server | "$PROGRAM" --trace - --fires > fires
listed=$(awk '
  NR == 1 { next }
  {
    for (column = 4; column <= 5; column++) {
      if ($column == "canceled") continue
      if ($column < $2 || $column > $2 + $3) outside += 1
      if (!seen[column, $column]++) wakeups[column] += 1
    }
  }
  END { print NR - 1, outside + 0, wakeups[4], wakeups[5] }
' fires)
reported=$(tr -d , < report | awk 'NR == 1 { sets = $1 } NR == 5 { print sets, 0, $3, $4 }')
[ "$listed" = "$reported" ] || { echo "--fires gives $listed, and the report $reported"; exit 1; }

# A loop that often falls behind, so that a third of its timers are late.
random_trace 1000000 30000 200 \
  'slack = below(200000); deadline = now - slack + below(300000)' > behind

# These counts are from a separate, plain model too.
"$PROGRAM" --trace behind > report
sed -n 1,5p report > counts
diff - counts <<'END'
1,600,375 timers from the trace, 533,474 set late, 43 unmatched cancels

Wakeups
load    unmerged  rounding     tree   fewest  rounding/tree
trace  1,564,574   747,406  501,819  471,613           1.49
END

# Each set is listed as it was given, and never fires before it's set or outside its window.
"$PROGRAM" --trace behind --fires | sed 1d > fires
grep ' set ' behind | paste -d ' ' - fires | awk '
  function is_wrong(time) { return time != "canceled" && (time < $1 || time < $4 || time > $4 + $5) }
  $3 != $6 || $4 != $7 || $5 != $8 || is_wrong($9) || is_wrong($10) { print "wrong:", $0; exit 1 }
'

# Repeating timers on a loop that's so far behind that most sets are missed. A few cancels misspell
# their names.
random_trace 1000000 3000 200 \
  'deadline = now - 1000000 + below(1300000); slack = below(200000)' \
  'if (below(100) == 0) name = toupper(name)' > overdue

# The heading has the counts that awk finds.
"$PROGRAM" --trace overdue > report
awk '
  $2 == "set" { sets += 1; late += $4 < $1; missed += $4 + $5 < $1; was_set[$3] = 1 }
  $2 == "cancel" && !($3 in was_set) { unmatched += 1 }
  END { print sets, "timers from the trace", late, "set late", missed, "missed", unmatched, "unmatched cancels" }
' overdue > counts
sed -n 1p report | tr -d , | diff counts -

# With a cancel in place of each missed set, the wakeups and the other fire times are the same.
awk '$2 == "set" && $4 + $5 < $1 { print $1, "cancel", $3; next } { print }' overdue > repaired
sed -n 3,5p report > counts
"$PROGRAM" --trace repaired --no-timing | sed -n 3,5p | diff counts -
"$PROGRAM" --trace overdue --fires | grep -v ' missed missed$' > fires
"$PROGRAM" --trace repaired --fires | cmp fires -

# This fills a large tree and empties it, and then re-arms a timer that spans all that it held. That
# would take minutes if each search had to pass the empty leaves.
awk 'BEGIN {
  n = 1000000
  for (i = 0; i < n; i++) printf "0 set t%d %d 1\n", i, 10 * i
  for (i = 0; i < n; i++) printf "0 cancel t%.0f\n", i * 7919 % n
  for (i = 0; i < n; i++) printf "0 set wide 1 %d\n", 10 * n
}' > emptied
timeout 60 "$PROGRAM" --trace emptied --no-timing > report
diff - report <<'END'
2,000,000 timers from the trace

Wakeups
load   unmerged  rounding  tree  fewest  rounding/tree
trace         1         1     1       1           1.00
END

# A list that can't be written isn't taken for a bad trace.
if [ -w /dev/full ]; then
  code=0
  echo "0 set a 1 1" | "$PROGRAM" --trace - --fires > /dev/full 2> error || code=$?
  [ "$code" -eq 1 ] || { echo "a full disk gave exit code $code:"; cat error; exit 1; }
fi
