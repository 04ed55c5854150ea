# Notes

## Open questions about the spec

- **May one of the book's files be a link to a file outside its folder?** Here it's refused with 2, even if that's an ordinary file, because package.stet keeps the program inside the folder that it's given.

## Rules that must always hold

1. **Nobody falls off.** A student who is on the roster and on a page is on at least one page at every moment, even if the program is killed, the disk fails or the power goes.
2. **Everybody is in the book once.** When a run finishes, each student on the roster is on exactly one page, and the overflow page is gone.
3. **A page that was sent to the printer never changes.**
4. **The book is alphabetical, and no page holds more than its grid.** Only students who can't fit alphabetically go on the late page.
5. **Running it again finishes the job.** After a kill, the pages themselves are all that's needed to reach the same book.
6. **No changed page misses its fresh proof,** even if the run that changed it was killed.
7. **`send` only lists pages of a finished book, as they were proofed,** and changes no page.
8. **A listed page stays listed.** Even if `send` is killed or the power fails, every page that was listed still is, and either all or none of the new ones are. Once `send` says that a page is sent, it stays listed.
9. **No row of an accepted roster is swallowed by another.**

## Other rules

- A student is known by id. A changed name or photo is a correction, and a changed id is one student leaving and another joining.
- The order is by last name and then first name, ignoring case, accents, spaces and punctuation. Students with the same name go by id, compared as text.
- Marks such as the ʿ in ʿAbbas count as punctuation. Names in other scripts come after Z, in Unicode's order of their letters, and vowel signs count as accents.
- Open pages fill in the order of their numbers, which needn't be consecutive. A page in grids.csv with nobody on it is written blank.
- If the pages before a sent page are full, whoever comes last alphabetically goes on the late page, and that needn't be the newcomer. So the layout depends only on the roster, the grids and the sent pages.
- Students who don't fit before the end of the book go on the late page too. It's alphabetical, and they leave it when a place opens for them.
- If the late page is needed, and is full or has been sent, the run is refused before any page changes, and says how many places are needed.
- A sent page bounds its neighbors by the names printed on it. A student with the same name as its first or last may go beside it.
- A student on a sent page stays there even if they leave or are corrected, and every run says so. Its line in grids.csv is ignored.
- If a student is on two sent pages, rule 3 outranks rule 2. `arrange` arranges the rest of the book, names the student and exits with 1. `send` still exits with 0.
- Only sent.txt says what has been sent. `send` adds to it, and it may also be edited by hand. A page that's taken off it is open again.
- `send` is refused, even for pages that were already sent, if a label isn't a page in the book or `arrange` would be refused, or else if `arrange` would write or remove a page, or else if a named page that isn't sent yet needs a fresh proof.
- A run is refused if a line of sent.txt isn't a page, or if a comment there holds a line break other than LF or CR LF, which could hide the pages after it.
- An open page that's taken out of grids.csv is removed, once its students have moved.
- Edits made by hand to an open page are overwritten. Files in pages/ that aren't named exactly as pages are ignored.
- A run is refused if a sent page's file is missing, or if any page's file is damaged or is a link. Deleting a damaged open page lets the next run rebuild it.
- A command that reads roster.csv, grids.csv, sent.txt or proofed.json is refused, naming it, unless it's an ordinary file or a link to one in the book's folder. A dangling link is refused too, but a missing proofed.json means no proofs.
- `arrange`, `proofed` and `send` are refused if proofed.json is damaged. Deleting it makes every open page need a fresh proof.
- A page needs a fresh proof until `proofed` marks it. That marks the page as it is then, even if it changed while its proof was being read.
- A page that changes, and then changes back to what was proofed, needs no fresh proof.
- `photo` is only text. The picture isn't opened, so a retake needs a new file name to get a fresh proof.
- A removal needs no confirming. The report names it, and restoring the roster restores the book.
- The report names the removals that this run made, and not those of an earlier run that was killed.
