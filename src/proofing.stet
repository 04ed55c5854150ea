// Which pages need a fresh proof, and whether the sent pages are still as they were proofed.
//
// That's found by comparing each page with how it was at its last proof, and not by noting what a
// run wrote, so a kill can't lose the list.
import codec
import json { Json }
import sha256
import ./pages { Book, Page, PageName, in_book_order }
import ./problem { Problem }

// The fingerprint of each page at its last proof, by file name.
pub type ProofRecord { fingerprints: Map<Text, Text> = Map() }

pub ProofRecord is Json { is_saved = true }

pub spec fn ProofRecord.fingerprint_for(self, name: PageName) -> Text? {
  @fingerprints.get(name.file_name())
}

// The page is as it was at its last proof, as far as its fingerprint can tell.
pub spec fn ProofRecord.covers(self, name: PageName, page: Page) -> Bool {
  @fingerprint_for(name) == fingerprint(page)
}

// Each sent page that has had a proof is still as it was then. One that hasn't is taken on trust.
pub spec fn ProofRecord.covers_sent(self, book: Book, sent_list: Set<PageName>) -> Bool {
  every name in sent_list {
    if book.get(name) is some(page) and @fingerprint_for(name) is not none { @covers(name, page) }
  }
}

pub fn ProofRecord.new() -> ProofRecord {
  claim every name: PageName { result.fingerprint_for(name) is none }

  ProofRecord {}
}

pub fn ProofRecord.mark(edit self, name: PageName, page: Page) {
  claim @covers(name, page)
  claim every other: PageName {
    other == name or @fingerprint_for(other) == (old self).fingerprint_for(other)
  }

  @fingerprints[name.file_name()] = fingerprint(page)
}

// A page that has been sent is past proofing, and the overflow page is never sent.
pub fn ProofRecord.stale_pages(self, book: Book, sent_list: Set<PageName>) -> List<PageName> {
  claim every name: PageName {
    result.has(name)
      == (book.get(name) is some(page)
        and name != :overflow
        and not sent_list.has(name)
        and not @covers(name, page))
  }

  in_book_order(book.keys()).filter(
    name => name != :overflow
      and not sent_list.has(name)
      and @fingerprints.get(name.file_name()) != fingerprint(book[name])
  )
}

// Fails if a sent page's file may not be what the printer has. A book that was arranged around it
// could leave a student out.
pub fn ProofRecord.check_sent(self, book: Book, sent_list: Set<PageName>) {
  claim succeeds == @covers_sent(book, sent_list)

  changed = in_book_order(book.keys()).filter(
    name => sent_list.has(name)
      and @fingerprints.get(name.file_name()) is some(proofed)
      and proofed != fingerprint(book[name])
  )
  if changed.is_empty() { return }

  complaints = changed.map(
    name => "{name.title()} was sent, but isn't as it was at its last proof. Put the printer's copy "
      + "back as pages/{name.file_name()} or, if that file is what the printer has, run proofed "
      + "BOOK {name.label()}"
  )
  fail Problem { message: complaints.join("; ") }
}

// So no changed page misses its fresh proof, whatever changed it, unless SHA-256 has a collision.
pub proof fn any_change_shows(proofed: Page, now: Page) {
  spec (old_text, new_text) = (json.encode(proofed), json.encode(now))
  claim if fingerprint(now) == fingerprint(proofed) {
    json.decode_saved<Page>(new_text) == now
      and json.decode_saved<Page>(old_text) == proofed
      and (now == proofed or is_collision(new_text, old_text))
  }
}

spec fn is_collision(one: [u8], other: [u8]) -> Bool {
  one != other and sha256.sha256_of(one) == sha256.sha256_of(other)
}

fn fingerprint(page: Page) -> Text {
  claim codec.hex_decoded(result) == some(sha256.sha256_of(json.encode(page)))

  codec.hex(sha256.sha256(json.encode(page)))
}
