// Who leaves the book in a run.
//
// These aren't notices, which are told after the run. Once a student is off the pages, no later run
// could name them, so they're named before any page changes. And a run of one section names them
// all, whatever their section, since that section's own run would no longer find them.
import ./pages { Book, PageName, Portrait, has_id, is_in, saved_portraits }

// Returns a portrait of each student who is in the book before and not after, in the book's order.
pub fn between(before: Book, after: Book) -> List<Portrait> {
  claim every id: Text {
    has_id(result, id) == (is_in(before, id) and not is_in(after, id))
  }

  claim every portrait in result {
    any name: PageName { saved_portraits(before, name).has(portrait) }
  }

  shown = pages.all_saved_portraits(before)
  var settled = pages.ids_in(after), removed = List<Portrait>()
  for done, portrait in shown {
    invariant every id: Text {
      settled.has(id) == (is_in(after, id) or has_id(shown[..done], id))
    }

    invariant every id: Text {
      has_id(removed, id) == (settled.has(id) and not is_in(after, id))
    }

    if settled.add(portrait.id) { removed.push(portrait) }
  }

  removed
}
