// Makes traces for the tests.

// Returns the rows of `count` packets in each of the first `ticks` ticks.
pub fn flow(class: Str, size: Int, count: Size, ticks: Size = 1) -> Text {
  List.filled_by(ticks, tick => "{tick},{class},{size}\n".repeat(count)).join("")
}
