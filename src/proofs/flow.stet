// Why the layout keeps its rules: what's true of the spans, and what follows from that.
part of flow

spec fn end_of(spans: [Span]) -> Int {
  if spans.last() is some(last) { last.end } else { 0 }
}

// The spans follow one another through a queue of this size.
spec fn are_apart(spans: [Span], size: Int) -> Bool {
  (every span in spans { span.start <= span.end <= size }) and every j in 0..spans.size {
    every i in 0..j { spans[i].end <= spans[j].start }
  }
}

// There's a span for each open page, in the order of the book.
spec fn are_open_pages(spans: [Span], grids: Grids, printed: Book) -> Bool {
  (every span in spans { is_open(grids, printed, span.number) })
    and (every number: Positive {
      if is_open(grids, printed, number) {
        any span in spans { span.number == number }
      }
    })
    and every j in 0..spans.size {
      every i in 0..j { spans[i].number < spans[j].number }
    }
}

spec fn is_left_over(spans: [Span], at: Int) -> Bool {
  every span in spans { at < span.start or span.end <= at }
}

// The book has the printed pages, a page for each span, and no others.
spec fn are_seated(
  book: Book,
  queue: [Portrait],
  spans: [Span],
  grids: Grids,
  printed: Book,
) -> Bool {
  (every span in spans {
    span.start <= span.end <= queue.size
      and book.get(:numbered(span.number)) is some(page)
      and grids.get(:numbered(span.number)) == page.grid
      and page.portraits == queue[span.start..span.end]
  })
    and every name: PageName {
      book.get(name) == printed.get(name) or any span in spans { name == :numbered(span.number) }
    }
}

spec fn keeps_order(span: Span, queue: [Portrait], printed: Book) -> Bool {
  every at in 0..queue.size {
    if span.start <= at < span.end {
      not is_too_early(queue[at], span.number, printed)
        and not is_too_late(queue[at], span.number, printed)
    }
  }
}

// Each landmark's names are on its page, and each printed name is within its page's landmark.
spec fn are_landmarks(landmarks: [Landmark], printed: Book) -> Bool {
  (every landmark in landmarks {
    (any shown in portraits_on(printed, :numbered(landmark.number)) {
      sort_key(shown) == landmark.first
    })
      and any shown in portraits_on(printed, :numbered(landmark.number)) {
        sort_key(shown) == landmark.last
      }
  })
    and every number: Positive {
      every shown in portraits_on(printed, :numbered(number)) {
        any landmark in landmarks {
          landmark.number == number and landmark.first <= sort_key(shown) <= landmark.last
        }
      }
    }
}

// The gap runs from the last name before this page to the first name after it.
spec fn is_gap(gap: Gap, number: Int, landmarks: [Landmark]) -> Bool {
  (every landmark in landmarks {
    if landmark.number < number {
      gap.low is some(low) and landmark.last <= low
    } else {
      gap.high is some(high) and high <= landmark.first
    }
  })
    and (if gap.low is some(low) {
      any landmark in landmarks { landmark.number < number and landmark.last == low }
    })
    and if gap.high is some(high) {
      any landmark in landmarks { number <= landmark.number and landmark.first == high }
    }
}

proof fn gap_is_bounded_by_printed(
  gap: Gap,
  number: Positive,
  landmarks: [Landmark],
  printed: Book,
) {
  require are_landmarks(landmarks, printed),
    is_gap(gap, number, landmarks),
    not printed.has(:numbered(number))
  claim every portrait: Portrait {
    is_too_early(portrait, number, printed) == gap.starts_after(sort_key(portrait))
  }

  claim every portrait: Portrait {
    is_too_late(portrait, number, printed) == gap.ends_before(sort_key(portrait))
  }
}
