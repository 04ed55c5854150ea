# Notes

## Open questions about the spec

None.

## Rules that must always hold

1. **Nobody falls off.** A student who is on the roster and on a page is on at least one page at every moment, even if they move between sections, the program is killed, the disk fails or the power goes.
2. **Everybody is in the book once.** When a run finishes, each student on the roster is on exactly one page, and the overflow page is gone. With `--section`, that covers the section's students, and nobody else gains a place.
3. **A page that was sent to the printer never changes.**
4. **Each section is alphabetical, and no page holds more than its grid.** Only students who can't fit alphabetically in their section go on the late page. With `--section`, other sections' edits wait.
5. **Running it again finishes the job.** After a kill, the pages themselves are all that's needed to reach the same book.
6. **No changed page misses its fresh proof,** even if the run that changed it was killed.
7. **`send` only lists pages of a finished book, as they were proofed,** and changes no page.
8. **A listed page stays listed.** Even if `send` is killed or the power fails, every page that was listed still is, and either all or none of the new ones are. Once `send` says that a page is sent, it stays listed.
9. **No row of an accepted roster is swallowed by another.**
10. **Sections keep apart.** When a run finishes, everyone on an open numbered page that it arranged belongs to its section. Adding, removing or renaming a student changes no numbered page of another section.
11. **A book without sections has no trace of them.** The unnamed section is never written in a page's file or counted in its fingerprint. So a page keeps its bytes and its proof for as long as its grid and portraits stay the same, and the book's reports name no section.
12. **`arrange --section` never writes, makes or removes a numbered page of another section.** It leaves the section's own as a plain `arrange` would.
13. **No run arranges or sends a book around a sent page that differs from its last proof.**
14. **Nobody leaves the book before a report has named them,** even if the run is killed.

## Other rules

### The layout

- The order is by last name and then first name, ignoring case, accents, spaces, punctuation and marks such as the ʿ in ʿAbbas. Other scripts come after Z, in Unicode's order of their letters, and vowel signs count as accents. Students with the same name go by id, compared as text.
- A section's open pages fill in the order of their numbers. A page in grids.csv with nobody on it is written blank, and an open page that's taken out of grids.csv is removed once its students have moved.
- The layout depends only on the roster, the grids and the sent pages. So when the pages before a sent one are full, whoever comes last goes on the late page, and that needn't be the newcomer. The late page has one order for all sections, and a student leaves it when a place opens for them.
- A sent page keeps the grid and the section in its file, even if its line in grids.csv has another grid or is gone. It bounds that section's other pages by the names on it, and a student with the same name as its first or last may go beside it.
- For `arrange --section`, a numbered page is in the section of its line in grids.csv, or of its file if it has no line. A student on the late page is in the section that the roster gives them, or in the one on that page if they're off the roster. The late page gets its grid and this section's late students.

### The report

- Removals are the ones that this run sets out to make, in the order of the book. So a run that stops may have named someone who is still on a page. They're printed while the book is locked, so if they fill a pipe that nobody is reading, as into a pager, other commands wait too.
- A student on a sent page stays there even if they leave or their name, photo or section is corrected, and every run that covers their section says so. If their last or first name differs at all, even in case or an accent, it gives the roster's name too.
- If a student is on two sent pages, rule 3 outranks rule 2. `arrange` names them and arranges the rest of the book, and `send` still exits with 0.
- `arrange --section` names everyone whom it takes out of the book, and only the section's own late students. Its other lines cover whoever is in the section on the roster or was in it on a page, so someone who changed section after being sent is in both sections' reports.
- A page needs a fresh proof just while its grid, section or portraits differ from those that `proofed` last marked. A late student's section counts, and so does a blank page's, but the spacing of the file doesn't.

### Refusals

- The refusal for sent pages that differ from their last proofs names them all. It comes as soon as the files have been read, since the other refusals go by those pages.
- A run is refused if the `late` line of grids.csv names a section, or else if a sent page's line has a different section from its file, or else if a student's section has no numbered page, either in grids.csv or sent. That last refusal names the first such student on the roster, even one who is on a sent page. It covers the unnamed section too, once a student, a line or a sent numbered page has a named one.
- A run is refused if the late page is needed, and is full or has been sent, and it says how many places are needed. With `--section`, it counts the section's late students and the others who are there already.
- `send` is refused, even for pages that were already sent, if a label isn't a page in the book or `arrange` would be refused, or else if `arrange` would write or remove a page, or else if a named page that isn't sent yet needs a fresh proof.
- `--section` is refused if it's given twice, or its name is blank, or no numbered page has it, and `proofed` and `send` need either pages or a section, and not both. `proofed` accepts a section whose pages have all been sent. `arrange` accepts one that the open late page still has a student of, since a run that drops a section can be killed at that point, and rule 5 outranks the refusal. Once nothing of it is left, any other run sees to the late page's grid and the overflow page.
- `arrange --section` is refused, naming the student, if someone of the section is on another section's open numbered page, or else if someone on the roster would lose their last page.

### The files

- A command that reads roster.csv, grids.csv, sent.txt or proofed.json is refused, naming it, unless it's an ordinary file or a link to one in the book's folder. A missing proofed.json means no proofs, but a damaged one is refused.
- The refusal for a line break in a cell, even in the header or an ignored column, gives the line where that row begins.
- A run is refused if a line of sent.txt isn't a page, or if a comment there holds a line break other than LF or CR LF, which could hide the pages after it.
- A run is refused if a sent page's file is missing, or if any page's file is damaged or is a link. Deleting a damaged open page lets the next run rebuild it. A sent one has to be put back, since `proofed` can't mark it.
- Edits made by hand to an open page are overwritten. Files in pages/ that aren't named exactly as pages are ignored.
