fn run_one(setup: Setup, calls: [Call]) -> Log {
  run_streams(setup.counter, setup.window, [Stream { first: setup.first, calls }])[0]
}

test "a stream goes round its counter, and keeps its order" {
  calls: List<Call> = [
    :arrive(1),
    :arrive(0),
    :pop,
    :arrive(0),
    :pop,
    :arrive(3),
    :skip_gap,
    :pop,
    :arrive(5),
  ]

  log = run_one(Setup { first: 4, counter: Counter { highest: 4 }, window: 2 }, calls)
  expect log.accepted == [1, 0, 3, 5]
  expect "{log.events}"
    == "[released(4, 0), released(0, 1), skipped(1), released(2, 3), skipped(3), released(4, 5)]"
}

test "the law's bound on delay can't be any looser" {
  setup = Setup { first: 0, counter: Counter { highest: 9 }, window: 3 }
  expect run_one(setup, [:skip_to(4), :skip_to(7), :arrive(0)]).accepted == []

  // One later, it comes out in the turn of position 10.
  log = run_one(setup, [:skip_to(4), :skip_to(8), :arrive(0)])
  expect log.events.last() == :released(0, 0)
}

test "the law's bound for arrivals that make room can't be any looser" {
  range = u64(each(10, 11))
  limit = u64(each(0..=3))
  setup = Setup { first: 0, counter: Counter { highest: range - 1 }, window: 3 }
  delay = range - 3 - limit
  in_time = run_one(setup, [:skip_to(4), :skip_to(delay), :push_in(0, limit)])
  expect in_time.accepted == []
  expect in_time.events == run_one(setup, [:skip_to(4), :skip_to(delay)]).events

  // One later, it's taken for a new item, and numbers that were never sent are given up for it.
  too_late = run_one(setup, [:skip_to(4), :skip_to(delay + 1), :push_in(0, limit)])
  expect too_late.accepted == [0] and too_late.events.last() == :released(0, 0)
}

test "a sender that outruns the limit loses the rest of a cycle, and then overtakes what's held" {
  setup = Setup { first: 0, counter: Counter { highest: 9 }, window: 4 }
  sent = List.filled_by(11, position => position)

  // With 0 and 4 lost, a limit of 2 is just enough for every other item to be accepted.
  arrivals = sent[1..].filter(position => position != 4)
  kept_up = run_one(setup, arrivals.map(position => Call.push_in(Size(position), 2)))
  expect kept_up.accepted == arrivals

  // With a limit of 1, 5 to 9 are refused, and 10 is taken for 0.
  outrun = run_one(setup, arrivals.map(position => Call.push_in(Size(position), 1)))
  expect "{outrun.events}" == "[released(0, 10), released(1, 1), released(2, 2), released(3, 3)]"
}

test "a restart ends one stream, and the next may use the same numbers" {
  streams = [
    Stream { first: 9, calls: [:arrive(0), :pop, :arrive(2)] },
    Stream { first: 0, calls: [:arrive(1), :arrive(0)] },
  ]

  logs = run_streams(Counter { highest: 9 }, 3, streams)
  expect "{logs[0].events}" == "[released(9, 0), skipped(0), released(1, 2)]"
  expect "{logs[1].events}" == "[released(0, 0), released(1, 1)]"
}

test "the bound on delay goes by the window in force when an item arrives" {
  setup = Setup { first: 0, counter: Counter { highest: 9 }, window: 3 }

  // The window that it was sent under would have taken this straggler for position 10.
  expect run_one(setup, [:skip_to(4), :skip_to(8), :set_window(2), :arrive(0)]).accepted == []

  // And it would have refused this one.
  expect run_one(setup, [:skip_to(4), :skip_to(7), :set_window(4), :arrive(0)]).accepted == [0]
}

test "a stream starts with the window that the last one ended with" {
  streams = [
    Stream { first: 9, calls: [:set_window(4), :arrive(3), :set_window(1)] },
    Stream { first: 0, calls: [:arrive(4), :arrive(3)] },
  ]

  expect run_streams(Counter { highest: 9 }, 2, streams).map(log => log.accepted) == [[3], [3]]
}
