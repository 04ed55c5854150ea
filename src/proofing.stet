// Which pages need a fresh proof.
//
// That's found by comparing each page with how it was at its last proof, and not by noting what a
// run wrote, so a kill can't lose the list.
import codec
import json { Json }
import sha256
import ./pages { Book, Page, PageName, in_book_order }

// The fingerprint of each page at its last proof, by file name.
pub type ProofRecord { fingerprints: Map<Text, Text> = Map() }

pub ProofRecord is Json { is_saved = true }

pub fn ProofRecord.new() -> ProofRecord { ProofRecord {} }

pub fn ProofRecord.mark(edit self, name: PageName, page: Page) {
  @fingerprints[name.file_name()] = fingerprint(page)
}

// A page that has been sent is past proofing, and the overflow page is never printed.
pub fn ProofRecord.stale_pages(self, book: Book, sent: Set<PageName>) -> List<PageName> {
  in_book_order(book.keys()).filter(
    name => name != :overflow
      and not sent.has(name)
      and @fingerprints.get(name.file_name()) != fingerprint(book[name])
  )
}

fn fingerprint(page: Page) -> Text { codec.hex(sha256.sha256(json.encode(page))) }
