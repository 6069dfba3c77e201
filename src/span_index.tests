test "it finds what a look at every span would, once each and in order" (
  ends: List<(i8, i8)>,
  wanted: (i8, i8),
) {
  spans = ends.map(((from, to)) => Span { from, to })
  span = Span { from: wanted.0, to: wanted.1 }
  expect SpanIndex.of(spans).overlapping(span)
    == List.filled_by(spans.size, at => Size(at)).filter(at => spans[at].overlaps(span))
}
