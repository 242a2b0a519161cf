#!/bin/sh
# Runs the built program, $PROGRAM, at its real size.
set -eu

# Checks that a report has five rows of wakeups, and that neither approach beats the fewest.
check_wakeups() {
  tr -d , < "$1" | awk '
    /^Wakeups/ { inside = 1; getline; next }
    /^$/ { inside = 0 }
    inside { rows += 1; if ($5 < 1 || $2 < $5 || $3 < $5 || $4 < $5) wrong = 1 }
    END { exit wrong || rows != 5 }
  ' || { echo "wrong wakeups:"; cat "$1"; exit 1; }
}

# Checks that a report has five rows of timings, and that none of the work was optimized away.
check_timings() {
  awk '
    /^Nanoseconds per timer/ { inside = 1; getline; next }
    inside { rows += 1; if ($2 < 0.05 || $4 < 0.05) wrong = 1 }
    END { exit wrong || rows != 5 }
  ' "$1" || { echo "wrong timings:"; cat "$1"; exit 1; }
}

# Checks that each row's ratio is what its timings give, allowing for the rounding of all three.
check_ratios() {
  sed 's/not clear (//' "$1" | awk '
    /^Nanoseconds per timer/ { inside = 1; getline; next }
    inside {
      large = $2 > $4 ? $2 : $4; small = $2 > $4 ? $4 : $2; ratio = $6 + 0
      if (ratio + 0.005 < (large - 0.005) / (small + 0.005)) wrong = 1
      if (ratio - 0.005 > (large + 0.005) / (small - 0.005)) wrong = 1
      if ($2 < $4 && $7 !~ /^faster/ || $2 > $4 && $7 !~ /^slower/) wrong = 1
    }
    END { exit wrong }
  ' || { echo "a ratio contradicts its timings:"; cat "$1"; exit 1; }
}

# Checks that each column has its own approach's time. Rounding is some 25 times as fast on the
# default loads, so even with no vector instructions it's far ahead.
check_columns() {
  awk '
    /^Nanoseconds per timer/ { inside = 1; getline; next }
    inside && 2 * $2 > $4 { wrong = 1 }
    END { exit wrong }
  ' "$1" || { echo "rounding should take under half the tree's time:"; cat "$1"; exit 1; }
}

"$PROGRAM" > default
check_columns default
check_wakeups default
check_timings default
check_ratios default

# Here the tree has had its time long before the hundredth round.
"$PROGRAM" --timers 1000000 --span 100s > million
check_timings million
check_ratios million

# With no slack, hardly any timers merge, so the tree is as large as it gets.
"$PROGRAM" --timers 1000000 --min-slack 0s --max-slack 0s --load uniform > large
tr -d , < large | awk '
  $1 == "uniform" { found = $2 > 999000 && $2 == $3 && $2 == $4 && $2 == $5; exit }
  END { exit !found }
' || { echo "with no slack, all the counts should be equal:"; cat large; exit 1; }

longest=9223372036854775807ns
"$PROGRAM" --span $longest --min-slack 0s --max-slack $longest --time 10ms > extreme
check_wakeups extreme

# Two million timers in each load. These counts are from the first, plain version of the program.
"$PROGRAM" --timers 2000000 --span 200s --time 1ms > full
check_timings full
check_ratios full
sed -n 5,9p full > counts
diff - counts <<'END'
bursty     1,990,005     5,573    7,099    3,281           0.79
clustered  1,998,942    33,738   37,581   22,598           0.90
loose      1,999,903   184,375  154,965  116,240           1.19
patchy     1,999,972   495,035  364,613  309,480           1.36
uniform    1,999,986   733,795  513,953  458,130           1.43
END

# With this --time, the two approaches take about six seconds. With the default they take one.
start=$(date +%s)
"$PROGRAM" --load bursty --time 3s > longer
seconds=$(($(date +%s) - start))
[ "$seconds" -ge 3 ] || { echo "--time 3s ended after ${seconds}s:"; cat longer; exit 1; }
