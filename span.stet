// Runs of consecutive numbers, for reporting gaps.

must not panic

// The numbers from `first` to `last`, including both. A span never wraps, so that a plain
// `for number in span.first..=span.last` is always right. A gap across the wrap is two spans.
pub data Span { first: u64, last: u64 } where first <= last and last - first < u64.max_value()

Span is Shown {
  fn text(self) -> Text {
    if @first == @last { "{@first}" } else { "{@first}-{@last}" }
  }
}

// How many numbers the span has.
pub fn Span.size(self) -> u64 { @last - @first + 1 }

expect Span { first: 4, last: 6 }.size() == 3
expect "{Span { first: 4, last: 6 }} {Span { first: 9, last: 9 }}" == "4-6 9"

// Joins each number to the one before it if it's one higher, which it never is at a wrap.
pub fn spans_of(numbers: [u64]) -> List<Span> {
  var spans = List<Span>(), start = 0
  for at, number in numbers {
    if at + 1 == numbers.size or number.checked_add(1) != numbers[at + 1] {
      spans.push(Span { first: numbers[start], last: number })
      start = at + 1
    }
  }

  spans
}

expect spans_of([]) == []
expect "{spans_of([251, 253, 254, 255, 0, 1])}" == "[251, 253-255, 0-1]"
expect spans_of([u64.max_value(), 0]).size == 2
