// Why a plan leaves nobody out: three facts about its steps, and what follows from them.
part of ripple

spec fn is_safe(current: Book, target: Book, id: Text) -> Bool {
  shows(current.get(:overflow), id)
    or any name: PageName { shows(current.get(name), id) and shows(target.get(name), id) }
}

// One of the first `count` pages to be written gets this student.
spec fn is_received(order: [PageName], count: Int, target: Book, id: Text) -> Bool {
  any at in 0..order.size { at < count and shows(target.get(order[at]), id) }
}

// An ordinary page is only ever given its final contents, and each that needs them gets them.
spec fn writes_target(steps: [Step], current: Book, target: Book) -> Bool {
  (every step in steps { step.name == :overflow or step.page == target.get(step.name) })
    and every name: PageName {
      name == :overflow
        or current.get(name) == target.get(name)
        or any step in steps { step.name == name }
    }
}

// The overflow page may gain students in the first step, and is removed in the last.
spec fn guards_overflow(steps: [Step], current: Book) -> Bool {
  (every at in 1..steps.size - 1 { steps[at].name != :overflow })
    and (if steps.size > 1 and steps[0].name == :overflow {
      every id: Text {
        if shows(current.get(:overflow), id) { shows(steps[0].page, id) }
      }
    })
    and if current.has(:overflow) or any step in steps { step.name == :overflow } {
      steps.last() is some(last) and last.name == :overflow and last.page is none
    }
}

// No page that has this student is replaced before a step has put them somewhere that lasts.
spec fn is_received_in_time(steps: [Step], current: Book, target: Book, id: Text) -> Bool {
  is_safe(current, target, id) or every giver in 0..steps.size {
    if shows(current.get(steps[giver].name), id) {
      any receiver in 0..=giver { shows(steps[receiver].page, id) }
    }
  }
}

// A page is untouched, or else holds what one of the steps wrote.
pub proof fn origin_of_page(book: Book, steps: [Step], name: PageName) {
  claim if every step in steps { step.name != name } {
    page_after(book, steps, name) == book.get(name)
  } else {
    any step in steps {
      step.name == name and step.page == page_after(book, steps, name)
    }
  }

  if steps.size > 0 { origin_of_page(book, steps[..steps.size - 1], name) }
}

proof fn reaches_target(steps: [Step], current: Book, target: Book) {
  require writes_target(steps, current, target),
    guards_overflow(steps, current),
    not target.has(:overflow)
  claim every name: PageName { page_after(current, steps, name) == target.get(name) } by {
    origin_of_page(current, steps, name)
  }
}

proof fn is_somewhere(steps: [Step], current: Book, target: Book, id: Text, taken: Int) {
  require writes_target(steps, current, target),
    guards_overflow(steps, current),
    not target.has(:overflow)
  require is_in(current, id), is_in(target, id), is_received_in_time(steps, current, target, id)
  require 0 <= taken <= steps.size
  claim is_in_after(current, steps[..taken], id)

  done = steps[..taken]
  if taken == steps.size {
    // The book is finished, and the target has the student.
    reaches_target(steps, current, target)
  } else {
    // The overflow page hasn't been removed yet, so whatever a step has written is still there.
    prove every name: PageName {
      if name != :overflow {
        page_after(current, done, name)
          == if any step in done { step.name == name } {
            target.get(name)
          } else {
            current.get(name)
          }
      }
    } by {
      origin_of_page(current, done, name)
    }

    prove every at in 0..taken { page_after(current, done, steps[at].name) == steps[at].page }
    prove if is_safe(current, target, id) { is_in_after(current, done, id) }
  }
}

proof fn nobody_falls_off(steps: [Step], current: Book, target: Book) {
  require writes_target(steps, current, target),
    guards_overflow(steps, current),
    not target.has(:overflow)
  require every id: Text {
    if is_in(target, id) { is_received_in_time(steps, current, target, id) }
  }

  claim every id: Text {
    if is_in(current, id) and is_in(target, id) {
      every taken in 0..=steps.size { is_in_after(current, steps[..taken], id) }
    }
  } by {
    prove every taken in 0..=steps.size { is_in_after(current, steps[..taken], id) } by {
      is_somewhere(steps, current, target, id, taken)
    }
  }
}
