// Why the layout keeps its rules: what's true of the spans, and what follows from that.
part of flow

// What the layout is made from, and the spans that it gives the open pages.
spec data Flow { queue: List<Portrait>, spans: List<Span>, grids: Grids, sent_pages: Book }

spec fn Flow.is_valid(self) -> Bool {
  is_queue(@queue)
    and are_apart(@spans, @queue.size)
    and are_open_pages(@spans, @grids, @sent_pages)
    and keep_their_sections(@spans, @queue, @grids)
    and every at, span in @spans {
      is_greedy(span, end_before(@spans, at), @queue, @grids, @sent_pages)
    }
}

// The students are in order of section, and each section is alphabetical.
spec fn is_queue(queue: [Portrait]) -> Bool {
  every j in 0..queue.size {
    every i in 0..j {
      queue[i].section < queue[j].section
        or (queue[i].section == queue[j].section and alphabet.are_in_order(queue[i], queue[j]))
    }
  }
}

// The order in which the open pages take their turns.
spec fn fills_before(grids: Grids, one: Positive, other: Positive) -> Bool {
  section_in(grids, one) < section_in(grids, other)
    or (section_in(grids, one) == section_in(grids, other) and one < other)
}

// Where the queue stood when the page with this index had its turn.
spec fn end_before(spans: [Span], index: Int) -> Int {
  if 0 < index <= spans.size { spans[index - 1].end } else { 0 }
}

// The spans follow one another through a queue of this size.
spec fn are_apart(spans: [Span], size: Int) -> Bool {
  (every span in spans { span.start <= span.end <= size }) and every j in 0..spans.size {
    every i in 0..j { spans[i].end <= spans[j].start }
  }
}

// There's a span for each open page, in the order of their turns.
spec fn are_open_pages(spans: [Span], grids: Grids, sent_pages: Book) -> Bool {
  (every span in spans { is_open(grids, sent_pages, span.number) })
    and (every number: Positive {
      if is_open(grids, sent_pages, number) {
        any span in spans { span.number == number }
      }
    })
    and every j in 0..spans.size {
      every i in 0..j { fills_before(grids, spans[i].number, spans[j].number) }
    }
}

spec fn fit_their_grids(spans: [Span], grids: Grids) -> Bool {
  every span in spans {
    span.end - span.start <= places_on(grids, :numbered(span.number))
  }
}

spec fn keep_their_sections(spans: [Span], queue: [Portrait], grids: Grids) -> Bool {
  every span in spans {
    every at in 0..queue.size {
      if span.start <= at < span.end { queue[at].section == section_in(grids, span.number) }
    }
  }
}

spec fn is_left_over(spans: [Span], at: Int) -> Bool {
  every span in spans { at < span.start or span.end <= at }
}

// The book has the sent pages, a page for each span, and no others.
spec fn are_seated(
  book: Book,
  queue: [Portrait],
  spans: [Span],
  grids: Grids,
  sent_pages: Book,
) -> Bool {
  (every span in spans {
    span.start <= span.end <= queue.size
      and book.get(:numbered(span.number)) is some(page)
      and grids.get(:numbered(span.number))?.grid == page.grid
      and page.section == section_in(grids, span.number)
      and (every portrait in page.portraits { portrait.section.is_empty() })
      and students_on(book, :numbered(span.number)) == queue[span.start..span.end]
  })
    and every name: PageName {
      book.get(name) == sent_pages.get(name) or any span in spans { name == :numbered(span.number) }
    }
}

// The student's section has its turn before this page's, or they're too early for the page.
spec fn is_ahead(student: Portrait, number: Positive, grids: Grids, sent_pages: Book) -> Bool {
  student.section < section_in(grids, number)
    or (student.section == section_in(grids, number) and is_too_early(student, number, sent_pages))
}

spec fn is_behind(student: Portrait, number: Positive, grids: Grids, sent_pages: Book) -> Bool {
  section_in(grids, number) < student.section
    or (student.section == section_in(grids, number) and is_too_late(student, number, sent_pages))
}

// A page only passes over those who are ahead of it, and only stops short of those who are behind.
spec fn is_greedy(
  span: Span,
  from: Int,
  queue: [Portrait],
  grids: Grids,
  sent_pages: Book,
) -> Bool {
  opaque
  is_full = span.end - span.start == places_on(grids, :numbered(span.number))
  every at in 0..queue.size {
    if at < span.start {
      at < from or is_ahead(queue[at], span.number, grids, sent_pages)
    } else if at < span.end {
      not is_ahead(queue[at], span.number, grids, sent_pages)
        and not is_behind(queue[at], span.number, grids, sent_pages)
    } else {
      is_full or is_behind(queue[at], span.number, grids, sent_pages)
    }
  }
}

// Each landmark's names are on its page, and each name on a sent page is within its page's
// landmark.
spec fn are_landmarks(landmarks: [Landmark], sent_pages: Book) -> Bool {
  (every landmark in landmarks {
    is_sent_in(landmark.section, landmark.number, sent_pages)
      and (any shown in saved_portraits(sent_pages, :numbered(landmark.number)) {
        sort_key(shown) == landmark.first
      })
      and any shown in saved_portraits(sent_pages, :numbered(landmark.number)) {
        sort_key(shown) == landmark.last
      }
  })
    and every number: Positive {
      every shown in saved_portraits(sent_pages, :numbered(number)) {
        any landmark in landmarks {
          landmark.number == number and landmark.first <= sort_key(shown) <= landmark.last
        }
      }
    }
}

// The gap runs from the last name of its section before this page to the first one after it.
spec fn is_gap(gap: Gap, number: Int, landmarks: [Landmark]) -> Bool {
  (every landmark in landmarks {
    landmark.section != gap.section
      or if landmark.number < number {
        gap.low is some(low) and landmark.last <= low
      } else {
        gap.high is some(high) and high <= landmark.first
      }
  })
    and (if gap.low is some(low) {
      any landmark in landmarks {
        landmark.section == gap.section and landmark.number < number and landmark.last == low
      }
    })
    and if gap.high is some(high) {
      any landmark in landmarks {
        landmark.section == gap.section and number <= landmark.number and landmark.first == high
      }
    }
}

spec fn is_before_gap(student: Portrait, gap: Gap) -> Bool {
  student.section < gap.section
    or (student.section == gap.section and gap.low is some(low) and sort_key(student) < low)
}

spec fn is_after_gap(student: Portrait, gap: Gap) -> Bool {
  gap.section < student.section
    or (student.section == gap.section and gap.high is some(high) and high < sort_key(student))
}

proof fn gap_is_bounded_by_sent_pages(
  gap: Gap,
  number: Positive,
  queue: [Portrait],
  landmarks: [Landmark],
  grids: Grids,
  sent_pages: Book,
) {
  require are_landmarks(landmarks, sent_pages),
    is_gap(gap, number, landmarks),
    gap.section == section_in(grids, number),
    not sent_pages.has(:numbered(number))
  claim every portrait in queue {
    is_ahead(portrait, number, grids, sent_pages) == is_before_gap(portrait, gap)
  }

  claim every portrait in queue {
    is_behind(portrait, number, grids, sent_pages) == is_after_gap(portrait, gap)
  } by {
    // Without these hints, the proof needs a long search.
    prove every landmark in landmarks { landmark.number != number }
    prove if gap.high is some(high) {
      any other: Positive {
        number < other
          and is_sent_in(gap.section, other, sent_pages)
          and any shown in saved_portraits(sent_pages, :numbered(other)) { sort_key(shown) == high }
      }
    }

    // The term is opaque, and the hint above has the shape of its body.
    unfold is_too_late(portrait, number, sent_pages)
  }
}

// Whoever has been passed over is ahead of every page from then on.
proof fn stays_ahead(flow: Flow, at: Int, index: Int) {
  require flow.is_valid(), 0 <= index < flow.spans.size
  require 0 <= at < flow.spans[index].start, is_left_over(flow.spans, at)
  claim is_ahead(flow.queue[at], flow.spans[index].number, flow.grids, flow.sent_pages)

  if at < end_before(flow.spans, index) { stays_ahead(flow, at, index - 1) }
}

// The numbered pages are the spans, and whoever is on an open late page is in none of them.
spec fn Flow.gives(self, book: Book) -> Bool {
  (every span in @spans {
    span.start <= span.end <= @queue.size
      and students_on(book, :numbered(span.number)) == @queue[span.start..span.end]
  })
    and (every number: Positive {
      if book.has(:numbered(number)) and not @sent_pages.has(:numbered(number)) {
        is_open(@grids, @sent_pages, number)
      }
    })
    and (@sent_pages.has(:overflow) or not book.has(:overflow))
    and (@sent_pages.has(:late)
      or is_alphabetical(students_on(book, :late)) and every portrait in students_on(book, :late) {
        any at in 0..@queue.size { @queue[at] == portrait and is_left_over(@spans, at) }
      })
}

// The student at this place in the queue is on this page.
spec fn Flow.puts(self, at: Int, name: PageName) -> Bool {
  if name is :numbered(number) {
    any span in @spans { span.number == number and span.start <= at < span.end }
  } else {
    is_left_over(@spans, at)
  }
}

proof fn passes_only_full_pages(flow: Flow, book: Book, name: PageName, at: Int, index: Int) {
  require flow.is_valid(), flow.gives(book), 0 <= at < flow.queue.size, 0 <= index < flow.spans.size
  require flow.puts(at, name), order.comes_after(name, flow.spans[index].number)
  require may_go_on(flow.queue[at], flow.spans[index].number, flow.grids, flow.sent_pages)

  spec passed = PageName.numbered(flow.spans[index].number)
  claim students_on(book, passed).size == places_on(flow.grids, passed)
  claim are_all_before(students_on(book, passed), flow.queue[at])

  span = flow.spans[index]
  if at < span.start and is_left_over(flow.spans, at) { stays_ahead(flow, at, index) }
  prove span.end <= at
}

proof fn is_in_order(book: Book, flow: Flow) {
  require flow.is_valid(), flow.gives(book)
  claim order.has_sorted_pages(book, flow.sent_pages)
  claim order.reads_in_order(book, flow.grids, flow.sent_pages)

  claim order.fills_in_order(book, flow.grids, flow.sent_pages) by {
    prove every name: PageName {
      if not flow.sent_pages.has(name) {
        every portrait in students_on(book, name) {
          any at in 0..flow.queue.size { flow.queue[at] == portrait and flow.puts(at, name) }
        }
      }
    }

    prove every name: PageName {
      every at in 0..flow.queue.size {
        every index, span in flow.spans {
          if flow.puts(at, name)
              and order.comes_after(name, span.number)
              and may_go_on(flow.queue[at], span.number, flow.grids, flow.sent_pages) {
            students_on(book, :numbered(span.number)).size
                == places_on(flow.grids, :numbered(span.number))
              and are_all_before(students_on(book, :numbered(span.number)), flow.queue[at])
          }
        }
      }
    } by {
      passes_only_full_pages(flow, book, name, at, index)
    }
  }
}
