// Decides the order in which pages are written, so that nobody is ever on no page.
import graph { Graph }
import ./pages { Book, Grid, Page, PageName, Portrait, ids_in, in_book_order }

// Replaces one page's file in a single atomic change, or removes it if `page` is none.
pub data Step { name: PageName, page: Page? }

// Returns the steps that turn `current` into `target`. Any book will do for `current`, including
// one that a kill left with duplicates and an overflow page.
pub fn plan(current: Book, target: Book) -> List<Step> {
  require not target.has(:overflow)

  safe = safe_throughout(current, target)
  order = receivers_first(changed_pages(current, target), current, target, safe)
  stranded = stranded_by(order, current, target, safe)

  var steps = List<Step>()
  if not stranded.is_empty() {
    // Those already on the overflow page may be nowhere else, so they stay.
    parked = portraits_on(current, :overflow) + stranded
    grid = Grid { rows: parked.size, columns: 1 }
    steps.push(Step { name: :overflow, page: Page { grid, portraits: parked } })
  }

  for name in order { steps.push(Step { name, page: target.get(name) }) }

  if not stranded.is_empty() or current.has(:overflow) {
    steps.push(Step { name: :overflow, page: none })
  }

  steps
}

fn portraits_on(book: Book, name: PageName) -> [Portrait] {
  if book.get(name) is some(page) { page.portraits } else { [] }
}

fn changed_pages(current: Book, target: Book) -> List<PageName> {
  names = target.keys() + current.keys().filter(name => not target.has(name))
  in_book_order(names.filter(name => name != :overflow and current.get(name) != target.get(name)))
}

// The ids of the students whom no order can harm. They're on the right page already, or on the
// overflow page, which is removed last.
fn safe_throughout(current: Book, target: Book) -> Set<Text> {
  var safe = Set<Text>()
  for name, page in current {
    belonging = Set.of(portraits_on(target, name).map(portrait => portrait.id))
    for portrait in page.portraits {
      if name == :overflow or belonging.has(portrait.id) { safe.add(portrait.id) }
    }
  }

  safe
}

// Puts each page after the pages that it gives a portrait to. A depth-first order does that for
// every move except one that closes a cycle, where no order could.
fn receivers_first(
  names: [PageName],
  current: Book,
  target: Book,
  safe: Set<Text>,
) -> List<PageName> {
  var receivers = Map<Text, Int>()
  for index, name in names {
    for portrait in portraits_on(target, name) {
      if not safe.has(portrait.id) { receivers[portrait.id] = index }
    }
  }

  moves = Graph.of_lists(
    names.map(
      name => portraits_on(current, name).filter_map(portrait => receivers.get(portrait.id))
    )
  )
  moves.postorder(List.filled_by(names.size, index => index)).map(index => names[index])
}

// The portraits that this order would take off a page before putting them on another.
fn stranded_by(order: [PageName], current: Book, target: Book, safe: Set<Text>) -> List<Portrait> {
  continuing = ids_in(target)
  var secured = copy safe, stranded = List<Portrait>()
  for name in order {
    for portrait in portraits_on(target, name) { secured.add(portrait.id) }
    for portrait in portraits_on(current, name) {
      if continuing.has(portrait.id) and secured.add(portrait.id) { stranded.push(portrait) }
    }
  }

  stranded
}
