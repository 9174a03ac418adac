// Which of a file's bytes are accounted for.

// Some of a file's bytes. It may run past the file's end.
pub data Span { start: Size, size: Size }

// How many of the bytes before `limit` are in any of the spans.
pub fn covered_size(spans: [Span], limit: Int) -> Int {
  var covered = 0, reached = 0
  for span in spans.sorted_by(span => span.start) {
    (from, to) = (max(span.start, reached), min(span.start + span.size, limit))
    if from < to { (covered, reached) = (covered + to - from, to) }
  }

  covered
}
