import ./tests/fixtures { usual_schedule }

test "an interval of 0 is refused, and any other setting may be 0" {
  expect Schedule(wait: 10, interval: 0, tries: 2, deadline: 100) fails ZeroInterval {}
  expect Schedule(wait: 0, interval: 1, tries: 0, deadline: 0).interval == 1
}

expect "{ZeroInterval {}}" == "the interval between requests must be at least 1"

test "a request is due after the wait, and then an interval after the last, while tries are left" {
  expect Timer {}.request_time(usual_schedule()) is none
  expect Timer { start: 1000 }.request_time(usual_schedule()) == 1010
  expect Timer { start: 1000, tries_used: 1, last_request: 1025 }.request_time(usual_schedule())
    == 1055
  expect Timer { start: 1000, tries_used: 2, last_request: 1055 }.request_time(usual_schedule())
    is none
}

test "a deadline counts from the start, whatever has been asked" {
  expect Timer {}.deadline_time(usual_schedule()) is none
  expect Timer { start: 1000, tries_used: 2, last_request: 1055 }.deadline_time(usual_schedule())
    == 1100

  patient = usual_schedule(deadline: none)
  expect Timer { start: 1000 }.deadline_time(patient) is none
}

test "the last time of all comes, and none after it" {
  top = u64.max_value()
  expect Timer { start: top - 10 }.request_time(usual_schedule()) == top
  expect Timer { start: top - 9 }.request_time(usual_schedule()) is none
  expect Timer { start: 0, tries_used: 1, last_request: top - 30 }.request_time(usual_schedule())
    == top
  expect Timer { start: 0, tries_used: 1, last_request: top - 29 }.request_time(usual_schedule())
    is none
  expect Timer { start: top - 100 }.deadline_time(usual_schedule()) == top
  expect Timer { start: top - 99 }.deadline_time(usual_schedule()) is none
}
