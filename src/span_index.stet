// Finds which of many spans overlap a given one, without looking at them all.
import ./spans { Span }

// A leaf has a few spans' places in the list. A branch has a span that covers all those below it.
type Tree = leaf(List<Size>) | branch(Span, Tree, Tree)

const leaf_size = 16

pub type SpanIndex { pub readonly spans: List<Span>, tree: Tree }
  claim @tree.is_over(@spans) and every at in 0..@spans.size { @tree.has(at) }

pub fn SpanIndex.of(take spans: List<Span>) -> SpanIndex {
  claim result.spans == spans

  // Spans that begin near each other share a branch.
  var places = List.filled_by(spans.size, at => Size(at))
  places.sort_by_int(at => spans[at].from)
  SpanIndex { tree: grow(spans, places), spans }
}

fn grow(spans: [Span], places: [Size]) -> Tree {
  proved require every at in places { at < spans.size }
  claim result.is_over(spans) and every at: Size { result.has(at) == places.has(at) }

  if places.size <= leaf_size { return :leaf(places) }

  half = places.size / 2
  :branch(hull_of(spans, places), grow(spans, places[..half]), grow(spans, places[half..]))
}

fn hull_of(spans: [Span], places: [Size]) -> Span {
  proved require not places.is_empty() and every at in places { at < spans.size }
  claim every at in places { result.covers(spans[at]) }

  var hull = spans[places[0]]
  for at in places {
    hull = Span { from: min(hull.from, spans[at].from), to: max(hull.to, spans[at].to) }
  }

  hull
}

// Returns their places in the list, in order.
pub fn SpanIndex.overlapping(self, wanted: Span) -> List<Size> {
  claim every at: Size {
    result.has(at) == (at < @spans.size and @spans[at].overlaps(wanted))
  }

  var found = List<Size>()
  @tree.collect(@spans, wanted, edit found)
  found.sort()
  found
}

fn Tree.collect(self, spans: [Span], wanted: Span, edit found: List<Size>) {
  proved require @is_over(spans)
  claim every at: Size {
    found.has(at)
      == ((old found).has(at) or (@has(at) and at < spans.size and spans[at].overlaps(wanted)))
  }

  match self {
    :leaf(places) => for at in places {
      if spans[at].overlaps(wanted) { found.push(at) }
    }
    :branch(hull, left, right) => if hull.overlaps(wanted) {
      left.collect(spans, wanted, edit found)
      right.collect(spans, wanted, edit found)
    }
  }
}

spec fn Tree.has(self, at: Int) -> Bool {
  match self {
    :leaf(places) => any own in places { own == at }
    :branch(_, left, right) => left.has(at) or right.has(at)
  }
}

spec fn Tree.is_over(self, spans: [Span]) -> Bool {
  match self {
    :leaf(places) => every at in places { at < spans.size }
    :branch(hull, left, right) => left.is_over(spans)
      and right.is_over(spans)
      and every at, span in spans {
        if left.has(at) or right.has(at) { hull.covers(span) }
      }
  }
}
