import ./samples { book_of }

test "a proof stands for just the page that it was made of" (proofed: Page, now: Page) {
  var record = ProofRecord.new()
  record.mark(:numbered(1), proofed)
  book = Map.of_pairs([(PageName.numbered(1), now), (PageName.numbered(2), proofed)])
  expected: List<PageName> = if now == proofed {
    [:numbered(2)]
  } else {
    [:numbered(1), :numbered(2)]
  }

  expect record.stale_pages(book, Set()) == expected
}

test "a sent page and the overflow page need no proof" {
  expect ProofRecord.new()
      .stale_pages(book_of("overflow:d late:c 2:b 1:a"), Set.of([PageName.numbered(2)]))
    == [:numbered(1), :late]
}
