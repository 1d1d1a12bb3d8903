// The law would also hold of a run that delivered nothing, so this shows that runs do.
test "a stream goes round its counter, and keeps its order" {
  calls: List<Call> = [
    :arrive(1),
    :arrive(0),
    :pop,
    :arrive(0),
    :pop,
    :arrive(3),
    :skip_gap,
    :pop,
    :arrive(5),
  ]

  log = run_stream(4, Counter { highest: 4 }, 2, calls)
  expect log.accepted == [1, 0, 3, 5]
  expect "{log.events}"
    == "[released(4, 0), released(0, 1), skipped(1), released(2, 3), skipped(3), released(4, 5)]"
}
