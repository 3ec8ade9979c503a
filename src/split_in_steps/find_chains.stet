// Finds the pieces that make up the whole of a flow. A chain of them runs end to end from its start
// to its end, and there may be several if the spans overlap, as with quarters and their months.
import ../figure { Figure }
import ../span { Span }

// A piece that's in a chain, by its position among the spans. Where a chain skips a time with only
// gaps or zeros, the span is moved to meet the next.
internal data Link { piece: Int, span: Span }

// Returns the links by start, and the longest first. There are none if the spans make no chain.
pub fn find_chains(spans: [Span], figures: [Figure]) -> List<Link> {
  busy = busy_times(figures)
  (some(first), some(last)) = (busy.first(), busy.last()) else return []
  var links = List<Link>()
  for piece, span in spans {
    start = next_busy_moment(busy, span.start) else continue
    end = next_busy_moment(busy, span.end) else last.end
    if Span.between(start, end) is some(moved) { links.push(Link { piece, span: moved }) }
  }

  links.sort_by(link => (link.span.start, -link.span.end.micros()))
  in_chains(links, first.start, last.end)
}

// Keeps the links that can be reached from the start, and that lead to the end.
fn in_chains(links: [Link], start: Moment, end: Moment) -> List<Link> {
  var reached = Set.of([start]), leading = Set.of([end]), kept = List<Link>()
  for link in links {
    if reached.has(link.span.start) { reached.add(link.span.end) }
  }

  for link in reverse links {
    if reached.has(link.span.start) and leading.has(link.span.end) {
      leading.add(link.span.start)
      kept.push(link)
    }
  }

  kept.reversed()
}

// Returns the times in which some figure isn't zero, in order and apart.
fn busy_times(figures: [Figure]) -> List<Span> {
  var busy = List<Span>()
  for figure in figures {
    if figure.amount.is_zero() { continue }
    if busy.last() is some(last) and figure.span.start <= last.end {
      busy[busy.size - 1] = last.extended_to(figure.span)
    } else {
      busy.push(figure.span)
    }
  }

  busy
}

fn next_busy_moment(busy: [Span], from: Moment) -> Moment? {
  next = try busy.get(busy.partition_point(span => span.end <= from))
  max(from, next.start)
}
