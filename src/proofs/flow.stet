// Why the layout keeps its rules: what's true of the spans, and what follows from that.
part of flow

spec fn end_of(spans: [Span]) -> Int {
  if spans.last() is some(last) { last.end } else { 0 }
}

// The spans follow one another through a queue of this size.
spec fn are_apart(spans: [Span], size: Int) -> Bool {
  (every span in spans { span.start <= span.end <= size }) and every j in 0..spans.size {
    every i in 0..j { spans[i].end <= spans[j].start }
  }
}

// There's a span for each open page, in the order of the book.
spec fn are_open_pages(spans: [Span], grids: Grids, printed: Book) -> Bool {
  (every span in spans { is_open(grids, printed, span.number) })
    and (every number: Positive {
      if is_open(grids, printed, number) {
        any span in spans { span.number == number }
      }
    })
    and every j in 0..spans.size {
      every i in 0..j { spans[i].number < spans[j].number }
    }
}

spec fn is_left_over(spans: [Span], at: Int) -> Bool {
  every span in spans { at < span.start or span.end <= at }
}

// The book has the printed pages, a page for each span, and no others.
spec fn are_seated(
  book: Book,
  queue: [Portrait],
  spans: [Span],
  grids: Grids,
  printed: Book,
) -> Bool {
  (every span in spans {
    span.start <= span.end <= queue.size
      and book.get(:numbered(span.number)) is some(page)
      and grids.get(:numbered(span.number)) == page.grid
      and page.portraits == queue[span.start..span.end]
  })
    and every name: PageName {
      book.get(name) == printed.get(name) or any span in spans { name == :numbered(span.number) }
    }
}
