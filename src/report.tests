test "the list of proofs names each page as the proofed command takes it" (names: List<PageName>) {
  stale = names.filter(name => name != :overflow)
  if stale.is_empty() {
    expect list_proofs(stale) == "No page needs a fresh proof.\n"
  } else {
    labels = list_proofs(stale).strip_prefix("Pages that need fresh proofs: ")
      else panic("it has a heading")
    expect labels.words().map(label => PageName.parse(label)) == stale.map(name => some(name))
  }
}
