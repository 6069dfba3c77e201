test "it finds what a look at every span would, once each and in order" (
  ends: List<(i8, i8)>,
  wanted: (i8, i8),
) {
  // The copies make the list too long for one leaf.
  var spans = List<Span>()
  for by in 0..each(1, 20) {
    spans.extend(ends.map(((from, to)) => Span { from: Int(from) + by, to: Int(to) + by }))
  }

  span = Span { from: wanted.0, to: wanted.1 }
  expect SpanIndex.of(spans).overlapping(span)
    == List.filled_by(spans.size, at => Size(at)).filter(at => spans[at].overlaps(span))
}
