// The claims name files by these functions, so what the functions return is tested here.
test "a page's file is in the pages folder, under its own name" (name: PageName) {
  expect page_file("class/book", name).display() == "class/book/pages/{name.file_name()}"
}

expect page_file("book", :numbered(7)).display() == "book/pages/page-007.json"
expect page_file("book", :numbered(1234)).display() == "book/pages/page-1234.json"
expect page_file("book", :late).display() == "book/pages/late.json"
expect page_file("book", :overflow).display() == "book/pages/overflow.json"

expect [
  folder_of("book"),
  roster_file("book"),
  grids_file("book"),
  sent_file("book"),
  proofs_file("book"),
  pages_folder("book"),
].map(path => path.display())
  == [
    "book/", "book/roster.csv", "book/grids.csv", "book/sent.txt", "book/proofed.json",
    "book/pages",
  ]
