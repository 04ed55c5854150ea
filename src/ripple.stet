// Decides the order in which pages are written, so that nobody is ever on no page.
import graph { Graph }
import ./pages {
  Book, Grid, Page, PageName, Portrait, has_id, ids_in, ids_of, in_book_order, is_in,
  saved_portraits, shows,
}

part proofs/ripple

// Replaces one page's file in a single atomic change, or removes it if `page` is none.
pub data Step { name: PageName, page: Page? }

// What a page's file holds once these steps have been taken.
pub spec fn page_after(book: Book, steps: [Step], name: PageName) -> Page? {
  last = steps.last() else return book.get(name)
  if last.name == name { last.page } else { page_after(book, steps[..steps.size - 1], name) }
}

pub spec fn is_in_after(book: Book, steps: [Step], id: Text) -> Bool {
  any name: PageName { shows(page_after(book, steps, name), id) }
}

// Returns the steps that turn `current` into `target`. Any book will do for `current`, including
// one that a kill left with duplicates and an overflow page.
pub fn plan(current: Book, target: Book) -> List<Step> {
  require not target.has(:overflow)

  // However many of the steps have been taken, nobody has fallen off.
  claim every id: Text {
    if is_in(current, id) and is_in(target, id) {
      every taken in 0..=result.size { is_in_after(current, result[..taken], id) }
    }
  }

  claim every name: PageName { page_after(current, result, name) == target.get(name) }

  // A page that's right already isn't touched.
  claim every step in result {
    step.name == :overflow or current.get(step.name) != target.get(step.name)
  }

  safe = safe_throughout(current, target)
  order = receivers_first(changed_pages(current, target), current, target, safe)
  stranded = stranded_by(order, current, target, safe)

  var steps = List<Step>()
  if not stranded.is_empty() {
    // Those already on the overflow page may be nowhere else, so they stay.
    parked = saved_portraits(current, :overflow) + stranded
    grid = Grid { rows: parked.size, columns: 1 }
    steps.push(Step { name: :overflow, page: Page { grid, portraits: parked } })
  }

  for name in order { steps.push(Step { name, page: target.get(name) }) }

  if not stranded.is_empty() or current.has(:overflow) {
    steps.push(Step { name: :overflow, page: none })
  }

  prove writes_target(steps, current, target)
  prove guards_overflow(steps, current)
  prove every id: Text {
    if is_in(target, id) { is_received_in_time(steps, current, target, id) }
  }

  proof reaches_target(steps, current, target)
  proof nobody_falls_off(steps, current, target)
  steps
}

fn changed_pages(current: Book, target: Book) -> List<PageName> {
  claim every name: PageName {
    result.has(name) == (name != :overflow and current.get(name) != target.get(name))
  }

  names = target.keys() + current.keys().filter(name => not target.has(name))
  in_book_order(names.filter(name => name != :overflow and current.get(name) != target.get(name)))
}

// The ids of the students whom no order can harm. They're on the right page already, or on the
// overflow page, which is removed last.
fn safe_throughout(current: Book, target: Book) -> Set<Text> {
  claim every id in result { is_safe(current, target, id) }

  var safe = Set<Text>()
  for name, page in current {
    belonging = ids_of(saved_portraits(target, name))
    for portrait in page.portraits {
      if name == :overflow or belonging.has(portrait.id) { safe.add(portrait.id) }
    }
  }

  safe
}

// Puts each page after the pages that it gives a portrait to. A depth-first order does that for
// every move except one that closes a cycle, where no order could.
fn receivers_first(
  names: [PageName],
  current: Book,
  target: Book,
  safe: Set<Text>,
) -> List<PageName> {
  claim every name: PageName { result.has(name) == names.has(name) }

  var receivers = Map<Text, Int>()
  for index, name in names {
    for portrait in saved_portraits(target, name) {
      if not safe.has(portrait.id) { receivers[portrait.id] = index }
    }
  }

  moves = Graph.of_lists(
    names.map(
      name => saved_portraits(current, name).filter_map(portrait => receivers.get(portrait.id))
    )
  )
  moves.postorder(List.filled_by(names.size, index => index)).map(index => names[index])
}

// The portraits that this order would take off a page before putting them on another.
fn stranded_by(order: [PageName], current: Book, target: Book, safe: Set<Text>) -> List<Portrait> {
  claim every at in 0..order.size {
    every id: Text {
      if shows(current.get(order[at]), id) and is_in(target, id) {
        safe.has(id) or has_id(result, id) or is_received(order, at + 1, target, id)
      }
    }
  }

  continuing = ids_in(target)
  var secured = copy safe, stranded = List<Portrait>()
  for at, name in order {
    invariant every id in secured {
      safe.has(id) or has_id(stranded, id) or is_received(order, at, target, id)
    }

    invariant every earlier in 0..at {
      every id: Text {
        if shows(current.get(order[earlier]), id) and is_in(target, id) {
          safe.has(id) or has_id(stranded, id) or is_received(order, earlier + 1, target, id)
        }
      }
    }

    secured.add_all(ids_of(saved_portraits(target, name)))
    given = saved_portraits(current, name)
    spec earlier_stranded = stranded
    for index, portrait in given {
      invariant every id: Text {
        if has_id(earlier_stranded, id) { has_id(stranded, id) }
      }

      invariant every id in secured {
        safe.has(id) or has_id(stranded, id) or is_received(order, at + 1, target, id)
      }

      invariant every seen in given[..index] {
        if continuing.has(seen.id) { secured.has(seen.id) }
      }

      if continuing.has(portrait.id) and secured.add(portrait.id) { stranded.push(portrait) }
    }
  }

  stranded
}
