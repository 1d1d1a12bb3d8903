// Runs of consecutive numbers, for reporting gaps.

must not panic

// The numbers from `first` to `last`, including both. A span never wraps, so that a plain
// `for number in span.first..=span.last` is always right. A gap across the wrap is two spans.
pub data Span { first: u64, last: u64 } where first <= last and last - first < u64.max_value()

Span is Shown {
  fn text(self) -> Text {
    if @first == @last { "{@first}" } else { "{@first}-{@last}" }
  }
}

// How many numbers the span has.
pub fn Span.size(self) -> u64 { @last - @first + 1 }

expect Span { first: 4, last: 6 }.size() == 3
expect "{Span { first: 4, last: 6 }} {Span { first: 9, last: 9 }}" == "4-6 9"
