// Why no other seating leaves fewer students late: page by page, the spans keep up with it.
part of flow

spec fn seated_by(spans: [Span]) -> Int { spans.sum(span => span.end - span.start) }

spec fn unseated(seats: Seats, students: [Portrait]) -> Int {
  students.count(student => not seats.has(student.id))
}

// This page has had its turn once `count` pages have.
spec fn Flow.has_filled(self, count: Int, number: Positive) -> Bool {
  0 < count <= @spans.size and not fills_before(@grids, @spans[count - 1].number, number)
}

// How many of these students the other seating puts on the first `count` pages.
spec fn Flow.seated_up_to(self, count: Int, seats: Seats, students: [Portrait]) -> Int {
  students.count(student => seats.get(student.id) is some(number) and @has_filled(count, number))
}

// The first `count` pages seat at least as many as in the other seating, and pass over no more
// students than it leaves unseated.
proof fn keeps_up(flow: Flow, seats: Seats, count: Int) {
  require flow.is_valid(), is_seating(seats, flow.queue, flow.grids, flow.sent_pages)
  require 0 <= count <= flow.spans.size

  spec (seated, end) = (seated_by(flow.spans[..count]), end_before(flow.spans, count))
  claim flow.seated_up_to(count, seats, flow.queue) <= seated
  claim end - seated <= unseated(seats, flow.queue[..end])

  if count == 0 { return }
  keeps_up(flow, seats, count - 1)
  (queue, span) = (flow.queue, flow.spans[count - 1])
  (previous, from) = (count - 1, end_before(flow.spans, count - 1))
  prove every student in queue {
    if seats.get(student.id) is some(number) {
      flow.has_filled(count, number) == (flow.has_filled(previous, number) or number == span.number)
    }
  }

  // The other seating can only put those whom this page passed over on an earlier page.
  if from < span.start {
    passed_over_sit_earlier(flow, seats, count - 1)
    prove span.start
      <= unseated(seats, queue[..span.start])
        + flow.seated_up_to(previous, seats, queue[..span.start])
    prove flow.seated_up_to(previous, seats, queue[..span.start])
      <= flow.seated_up_to(previous, seats, queue)
  }

  // The page is full, or else has taken the last student who may go on it or before it.
  if span.end - span.start == places_on(flow.grids, :numbered(span.number)) {
    prove flow.seated_up_to(count, seats, queue)
      <= flow.seated_up_to(previous, seats, queue)
        + queue.count(student => seats.get(student.id) == span.number)
  } else {
    those_left_sit_later(flow, seats, count - 1)
    prove flow.seated_up_to(count, seats, queue[end..]) == 0
    prove flow.seated_up_to(count, seats, queue) == flow.seated_up_to(count, seats, queue[..end])
    prove flow.seated_up_to(count, seats, queue[..end]) + unseated(seats, queue[..end]) <= end
  }
}

proof fn passed_over_sit_earlier(flow: Flow, seats: Seats, index: Int) {
  require flow.is_valid(), is_seating(seats, flow.queue, flow.grids, flow.sent_pages)
  require 0 <= index < flow.spans.size, end_before(flow.spans, index) < flow.spans[index].start

  spec span = flow.spans[index]
  claim every student in flow.queue[..span.start] {
    if seats.get(student.id) is some(number) { fills_before(flow.grids, number, span.number) }
  }

  unfold is_greedy(span, end_before(flow.spans, index), flow.queue, flow.grids, flow.sent_pages)
  prove is_ahead(flow.queue[span.start - 1], span.number, flow.grids, flow.sent_pages)
}

proof fn those_left_sit_later(flow: Flow, seats: Seats, index: Int) {
  require flow.is_valid(), is_seating(seats, flow.queue, flow.grids, flow.sent_pages)
  require 0 <= index < flow.spans.size

  spec span = flow.spans[index]

  require span.end - span.start != places_on(flow.grids, :numbered(span.number))

  claim every student in flow.queue[span.end..] {
    if seats.get(student.id) is some(number) { fills_before(flow.grids, span.number, number) }
  }

  unfold is_greedy(span, end_before(flow.spans, index), flow.queue, flow.grids, flow.sent_pages)
}

proof fn leaves_fewest_late(flow: Flow, students: [Portrait], seats: Seats) {
  require flow.is_valid(), is_seating(seats, students, flow.grids, flow.sent_pages)
  require is_permutation(
    flow.queue,
    students.filter(student => not is_in(flow.sent_pages, student.id)),
  )
  claim flow.queue.size - seated_by(flow.spans)
    <= order.late_count(seats, students, flow.sent_pages)

  prove unseated(seats, flow.queue) == order.late_count(seats, students, flow.sent_pages)

  keeps_up(flow, seats, flow.spans.size)
  prove every student in flow.queue {
    if seats.get(student.id) is some(number) { flow.has_filled(flow.spans.size, number) }
  }
}
