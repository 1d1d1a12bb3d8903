#!/bin/sh
# Checks README.md's section on costs. `stet eval --cost` counts work and bytes of heap exactly, so
# the results don't depend on how fast or busy the machine is.
set -eu

# Runs a function of tests/workloads.stet at one size, and sets `work` and `heap`.
measure() {
  report=$(stet eval tests/workloads.stet --cost "$1($2)") || report="it failed: $report"
  costs=$(echo "$report" | sed -n 's/.* \([0-9]*\) units of work, and \([0-9]*\) bytes.*/\1 \2/p')
  if [ -z "$costs" ] || ! echo "$report" | grep -qxF "$1($2) => ok"; then
    echo "$1($2) wasn't measured: $report"
    exit 1
  fi

  work=${costs% *}
  heap=${costs#* }
}

# Takes what was measured, its amount and its limit.
expect_at_most() {
  echo "$1: $2, and the limit is $3"
  [ "$2" -le "$3" ] || exit 1
}

# The most memory that's ever held doesn't depend on the length of a stream or on an unused window.
for workload in long_stream never_empty nearly_idle long_schedule never_checked; do
  measure $workload 1000
  small=$heap
  measure $workload 1000000
  expect_at_most "bytes for $workload" "$heap" "$small"
done

# A slot for an Int takes 16 bytes. A window just over a power of two is the worst case.
for window in 1024 1025 65537; do
  measure full_window $window
  expect_at_most "bytes for a window of $window" "$heap" $((3 * 16 * window + 100))
done

# With a schedule, each missing number takes up to 360 bytes more, and the schedule takes 400.
for window in 1024 1026 65538; do
  measure all_missing $window
  expect_at_most "bytes for $window with a schedule" "$heap" $(((3 * 16 + 360) * window + 400))
done

# A larger window takes no memory until it's used.
measure widened 4
small=$heap
measure widened 2000000000
expect_at_most "bytes for widened" "$heap" "$small"

# A buffer that has come down to a window of 4 takes no more than that window allows, with 400 bytes
# for its schedule and its place in a list that doubles.
for workload in narrowed_at_once narrowed_slowly; do
  measure $workload 1
  one=$heap
  measure $workload 101
  expect_at_most "bytes for each of $workload" $(((heap - one) / 100)) $(((3 * 16 + 360) * 4 + 400))
done

# Sixteen times the size should take 16 times the work, where quadratic work would take 256 times.
for workload in full_window fill_backward get_nowhere list_gaps skip_each_gap skip_one_at_a_time \
  slide_window jump_far end_streams keep_a_backlog \
  list_gaps_while_stalled skip_gap_before_each_pop narrow_after_each_pop swing_window \
  check_while_stalled; do
  measure $workload 1024
  small=$work
  measure $workload 16384
  expect_at_most "work for $workload" "$work" $((17 * small))
done

# Changing a timer takes logarithmic time. From 2^10 to 2^14, that's 16 * 14 / 10 times the work.
for workload in check_after_filling skip_with_timers; do
  measure $workload 1024
  small=$work
  measure $workload 16384
  expect_at_most "work for $workload" "$work" $((23 * small))
done

# Beyond that factor, no call pays for the timers that it leaves alone, whatever their state.
for backlog in unstarted waiting left_over asked due_again out_of_tries expiring; do
  measure beside_a_backlog "1024, :$backlog"
  small=$work
  measure beside_a_backlog "16384, :$backlog"
  expect_at_most "work beside a backlog that's $backlog" "$work" $((23 * small))
done
