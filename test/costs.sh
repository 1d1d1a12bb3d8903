#!/bin/sh
# Checks README.md's section on costs. `stet eval --cost` counts work and bytes of heap exactly, so
# the results don't depend on how fast or busy the machine is.
set -eu

# README.md's figures for the peak. A slot for an Int takes 16 bytes, and three times that while its
# storage grows.
slot_bytes=$((3 * 16))
timer_bytes=360

# The bytes that a whole buffer may take besides its slots and timers.
plain_overhead=100
schedule_overhead=400

# The same for a buffer that's kept in a list that doubles. This covers both its schedule and its
# place in the list.
listed_overhead=400

# Work is compared at two sizes, 2^10 and 2^14. Linear work grows 16 times, and `n log n` grows
# 16 * 14 / 10 times, so the limits are just above those. Quadratic work would grow 256 times.
small_size=1024
large_size=16384
linear=17
n_log_n=23

# Runs a function of tests/workloads.stet with these arguments, and sets `work` and `heap`.
measure() {
  report=$(stet eval tests/workloads.stet --cost "$1($2)") || report="it failed: $report"
  costs=$(echo "$report" | sed -n 's/.* \([0-9]*\) units of work, and \([0-9]*\) bytes.*/\1 \2/p')
  if [ -z "$costs" ] || ! echo "$report" | grep -qxF "$1($2) => ok"; then
    echo "$1($2) wasn't measured: $report"
    exit 1
  fi

  work=${costs% *}
  heap=${costs#* }
}

# Takes what was measured, its amount and its limit.
expect_at_most() {
  echo "$1: $2, and the limit is $3"
  [ "$2" -le "$3" ] || exit 1
}

# Takes how many times the work may grow, a workload, and any argument that follows its size.
expect_growth() {
  rest=${3:+, $3}
  measure "$2" "$small_size$rest"
  small=$work
  measure "$2" "$large_size$rest"
  expect_at_most "work for $2$rest" "$work" $(($1 * small))
}

# Takes a workload and two sizes. The second may take no more memory than the first.
expect_no_more_memory() {
  measure "$1" "$2"
  small=$heap
  measure "$1" "$3"
  expect_at_most "bytes for $1" "$heap" "$small"
}

# The most memory that's ever held doesn't depend on the length of a stream or on an unused window.
for workload in long_stream never_empty nearly_idle long_schedule never_checked; do
  expect_no_more_memory $workload 1000 1000000
done

# A window just over a power of two is the worst case.
for window in 1024 1025 65537; do
  measure full_window $window
  expect_at_most "bytes for a window of $window" "$heap" $((slot_bytes * window + plain_overhead))
done

# With a schedule, each missing number has a timer too.
for window in 1024 1026 65538; do
  measure all_missing $window
  expect_at_most "bytes for $window with a schedule" "$heap" \
    $(((slot_bytes + timer_bytes) * window + schedule_overhead))
done

# A larger window takes no memory until it's used.
expect_no_more_memory widened 4 2000000000

# A buffer that has come down to a window of 4 takes no more than that window allows.
for workload in narrowed_at_once narrowed_slowly; do
  measure $workload 1
  one=$heap
  measure $workload 101
  expect_at_most "bytes for each of $workload" $(((heap - one) / 100)) \
    $(((slot_bytes + timer_bytes) * 4 + listed_overhead))
done

# Most calls take amortized constant time for each item or slot that they add or pass.
for workload in full_window fill_backward get_nowhere list_gaps list_gaps_while_stalled \
  skip_gap_before_each_pop keep_a_backlog skip_each_gap skip_one_at_a_time slide_window jump_far \
  end_streams narrow_after_each_pop swing_window check_while_stalled; do
  expect_growth $linear $workload
done

# Changing a timer takes logarithmic time.
for workload in check_after_filling skip_with_timers; do
  expect_growth $n_log_n $workload
done

# Beyond that factor, no call pays for the timers that it leaves alone, whatever their state.
for backlog in unstarted waiting left_over asked due_again out_of_tries expiring; do
  expect_growth $n_log_n beside_a_backlog :$backlog
done
