# Notes

## Open questions about the spec

None.

## Rules that must always hold

1. **Nobody falls off.** A student who is on the roster and on a page is on at least one page at every moment, even if they move between sections, the program is killed, the disk fails or the power goes.
2. **Everybody is in the book once.** When a run finishes, each student on the roster is on exactly one page, and the overflow page is gone. With `--section`, that covers the section's students, and nobody else gains a place.
3. **A page that was sent to the printer never changes.**
4. **Each section is alphabetical, and no page holds more than its grid.** Only students who can't fit alphabetically in their section go on the late page. With `--section`, other sections' edits wait.
5. **Running it again finishes the job.** After a kill, the pages themselves are all that's needed to reach the same book.
6. **No changed page misses its fresh proof,** even if the run that changed it was killed.
7. **`send` only lists pages of a finished book, as they were proofed,** and changes no page.
8. **A listed page stays listed.** Even if `send` is killed or the power fails, every page that was listed still is, and either all or none of the new ones are. Once `send` says that a page is sent, it stays listed.
9. **No row of an accepted roster is swallowed by another.**
10. **Sections keep apart.** When a run finishes, everyone on an open numbered page that it arranged belongs to its section. Adding, removing or renaming a student changes no numbered page of another section.
11. **A book without sections is as it was before there were any.** It gets the same answers, its pages aren't rewritten, and its proofs stay good.
12. **`arrange --section` never writes, makes or removes a numbered page of another section.** It leaves the section's own as a plain `arrange` would.
13. **No run arranges or sends a book around a sent page that differs from its last proof.**
14. **Nobody leaves the book before a report has named them,** even if the run is killed.

## Other rules

- A student is known by id. A changed name, photo or section is a correction, and a changed id is one student leaving and another joining.
- The order is by last name and then first name, ignoring case, accents, spaces and punctuation. Students with the same name go by id, compared as text.
- Marks such as the ʿ in ʿAbbas count as punctuation. Names in other scripts come after Z, in Unicode's order of their letters, and vowel signs count as accents.
- A section's name is trimmed as a student's is, even after `--section`, and then compared exactly. A blank cell or a missing column means the unnamed section, which works like any other.
- Each section's open pages fill in the order of their numbers, which needn't be consecutive. A page in grids.csv with nobody on it is written blank.
- If the pages before a sent page are full, whoever comes last alphabetically goes on the late page, and that needn't be the newcomer. So the layout depends only on the roster, the grids and the sent pages.
- Students who don't fit before the end of their section go on the late page too, even if another section has room. It's alphabetical throughout, whatever their sections, and they leave it when a place opens for them.
- If the late page is needed, and is full or has been sent, the run is refused before any page changes, and says how many places are needed.
- A sent page bounds the other pages of its section by the names printed on it. A student with the same name as its first or last may go beside it.
- A student on a sent page stays there even if they leave or are corrected, and every run that covers their section says so. If their last or first name differs at all, even in case or an accent, it gives the roster's name too. The page's grid in grids.csv is ignored.
- A sent page keeps the section in its file, even if its line is taken out of grids.csv.
- `arrange` and `send` are refused if the `late` line of grids.csv names a section, or else if a sent page's line has a different section from its file, or else if a student's section has no numbered page, either in grids.csv or sent.
- That last refusal names the first such student on the roster, even one who is on a sent page. It covers the unnamed section too, unless nobody on the roster, no line of grids.csv and no sent numbered page has a named one.
- A numbered page's file records its section, and the late page's records each student's. So a change to either needs a fresh proof, even on a blank page. The unnamed section is left out of the files.
- For `proofed` and `send`, `--section NAME` stands for every numbered page whose file has that section, and never the late page. `proofed` passes over those that were sent, even if they've had no proof or that leaves nothing to mark. It's refused if no page has it, or if NAME is blank. `proofed` and `send` need either pages or a section, and not both.
- For `arrange --section`, a student on the late page is in the section that the roster gives them, or in the one on that page if they're off the roster. Only the section's late students and the others who are there already have to fit, and a refusal counts both.
- `arrange --section` is refused, naming the student, if someone of the section is on another section's open numbered page, or else if someone on the roster would lose their last page. That can follow from a student or a page changing section, or from a killed run that left someone only on the overflow page.
- `arrange --section` accepts a NAME that no numbered page has while the open late page still has a student of that section. A run that drops a section can be killed at that point, and rule 5 outranks the refusal. Once nothing of the section is left its name is refused, and any other run sees to the late page's grid and the overflow page.
- The report of `arrange --section` covers whoever is in the section on the roster or was in it on a page, so someone who changed section after being sent is in both sections' reports. It names everyone whom the run took out of the book, and only the section's own late students.
- If a student is on two sent pages, rule 3 outranks rule 2. `arrange` arranges the rest of the book, names the student and exits with 1. `send` still exits with 0.
- Only sent.txt says what has been sent. `send` adds to it, and it may also be edited by hand. A page that's taken off it is open again.
- The refusal for sent pages that differ from their last proofs names them all. It comes as soon as the files have been read, since the other refusals go by those pages. A page differs if its grid, section or portraits do, and not if its file is only spaced differently.
- Otherwise `send` is refused, even for pages that were already sent, if a label isn't a page in the book or `arrange` would be refused, or else if `arrange` would write or remove a page, or else if a named page that isn't sent yet needs a fresh proof.
- A run is refused if a line of sent.txt isn't a page, or if a comment there holds a line break other than LF or CR LF, which could hide the pages after it.
- An open page that's taken out of grids.csv is removed, once its students have moved.
- Edits made by hand to an open page are overwritten. Files in pages/ that aren't named exactly as pages are ignored.
- A run is refused if a sent page's file is missing, or if any page's file is damaged or is a link. Deleting a damaged open page lets the next run rebuild it. A sent one has to be put back, since `proofed` can't mark it.
- A command that reads roster.csv, grids.csv, sent.txt or proofed.json is refused, naming it, unless it's an ordinary file or a link to one in the book's folder. A link that dangles or leads out of the folder is refused too, but a missing proofed.json means no proofs.
- `arrange`, `proofed` and `send` are refused if proofed.json is damaged. Deleting it makes every open page need a fresh proof, and every sent page trusted as it is.
- A page needs a fresh proof until `proofed` marks it. That marks the page as it is then, even if it changed while its proof was being read.
- A page that changes, and then changes back to what was proofed, needs no fresh proof.
- `photo` is only text. The picture isn't opened, so a retake needs a new file name to get a fresh proof.
- A removal needs no confirming. The report names it, and restoring the roster restores the book.
- The report names the removals that this run sets out to make, in the order of the book. So a run that stops may have named someone who is still on a page, and the next names just those who are still to go.
- Removals are printed while the book is locked. If they fill a pipe that nobody is reading, as into a pager, the run waits, and so do other commands.
