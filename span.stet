// Runs of consecutive numbers, for reporting gaps.

must not panic

// The numbers from `first` to `last`, including both. A span never wraps, so that a plain
// `for number in span.first..=span.last` is always right. A gap across the wrap is two spans.
pub data Span { first: u64, last: u64 } where first <= last and last - first < u64.max_value()

Span is Shown {
  fn text(self) -> Text {
    if @first == @last { "{@first}" } else { "{@first}-{@last}" }
  }
}

// How many numbers the span has.
pub fn Span.size(self) -> u64 { @last - @first + 1 }

expect Span { first: 4, last: 6 }.size() == 3
expect "{Span { first: 4, last: 6 }} {Span { first: 9, last: 9 }}" == "4-6 9"

// Joins each number to the one before it if it's one higher, which it never is at a wrap.
pub fn spans_of(numbers: [u64]) -> List<Span> {
  claim numbers_in(result) == numbers
  claim every i in 1..result.size { result[i - 1].last + 1 != result[i].first }

  var spans = List<Span>(), start = 0
  for at, number in numbers {
    invariant 0 <= start <= at and (start < numbers.size or at == numbers.size)
    invariant numbers_in(spans) == numbers[..start]
    invariant every i in start..=at {
      if i < numbers.size { numbers[i] == numbers[start] + i - start }
    }

    invariant every i in 1..spans.size { spans[i - 1].last + 1 != spans[i].first }
    invariant if spans.size > 0 and start < numbers.size {
      spans[spans.size - 1].last + 1 != numbers[start]
    }

    if at + 1 == numbers.size or number.checked_add(1) != numbers[at + 1] {
      spans.push(Span { first: numbers[start], last: number })
      start = at + 1
    }
  }

  spans
}

expect spans_of([]) == []
expect "{spans_of([251, 253, 254, 255, 0, 1])}" == "[251, 253-255, 0-1]"
expect spans_of([u64.max_value(), 0]).size == 2

// Every number of every span, in order.
pub spec fn numbers_in(spans: [Span]) -> [u64] {
  last = spans.last() else return []
  numbers_in(spans[..spans.size - 1]) + numbers_from(last.first, last.last)
}

pub spec fn numbers_from(first: u64, last: u64) -> [u64] {
  claim if first <= last { result.size == last - first + 1 }
  claim every i, number in result { number == first + i }

  if last <= first { [first] } else { numbers_from(first, last - 1) + [last] }
}
