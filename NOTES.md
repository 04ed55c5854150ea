# Notes

## Open questions about the spec

- **Who goes on the late page when the pages before a sent page are full?** The spec doesn't say whether it's the newcomer or the student who is pushed off the end. Here it's whoever comes last alphabetically. The layout then depends only on the roster, the grids and the sent pages, so a run that was killed ends in the same book as one that wasn't.
- **What if a student is already on two sent pages?** "Exactly once" and "sent pages never change" can't both hold. The sent pages win: the rest of the book is arranged, the student is named, and the exit code is 1.
- **What if the late page is full, or has been sent?** The spec has one late page. The run is refused before any page changes, and says how many places are needed.
- **When does a page stop needing a fresh proof?** The spec doesn't say. Here it stays on the list until the committee marks it as proofed. That marks the page as it is then, so if someone ran `arrange` while the proof was being read, their change is marked too. `proofed` could instead ask for a code that's printed on the proof.
- **Should a command send pages, in place of editing sent.txt?** The spec only speaks of a list, so it's trusted as it stands. A line that's deleted, typed as `#2` or joined to the one above unfreezes its page without a word. Nothing stops a page being listed while a killed run is unfinished, or while it's being written. A `send` command could take the lock, refuse an unfinished book and remember what was sent.
- **Should a run ask before it drops students?** The roster is trusted if it's valid CSV. One that was cut off at the end of a line drops the rest, and two stray `"` marks in one column swallow the rows between them. The report names those who were in the book, but not a newcomer. The alternative is to refuse a removal without an option, and any cell with a line break.

## Rules that must always hold

1. **Nobody falls off.** A student who is on the roster and on a page is on at least one page at every moment, even if the program is killed, the disk fails or the power goes.
2. **Everybody is in the book once.** When a run finishes, each student on the roster is on exactly one page, and the overflow page is gone.
3. **A page that was sent to the printer never changes.**
4. **The book is alphabetical, and no page holds more than its grid.** Only students who can't fit alphabetically go on the late page.
5. **Running it again finishes the job.** After a kill, the pages themselves are all that's needed to reach the same book.
6. **No changed page misses its fresh proof,** even if the run that changed it was killed.

## Other rules

- A student is known by id. A changed name or photo is a correction, and a changed id is one student leaving and another joining.
- The order is by last name and then first name, ignoring case, accents, spaces and punctuation. Students with the same name go by id, compared as text.
- Marks such as the ʿ in ʿAbbas count as punctuation. Names in other scripts come after Z, in Unicode's order of their letters, and vowel signs count as accents.
- Open pages fill in the order of their numbers, which needn't be consecutive. A page in grids.csv with nobody on it is written blank.
- Students who don't fit before the end of the book go on the late page too. It's alphabetical, and they leave it when a place opens for them.
- A sent page bounds its neighbors by the names printed on it. A student with the same name as its first or last may go beside it.
- A student on a sent page stays there even if they leave or are corrected, and every run says so. Its line in grids.csv is ignored.
- Only sent.txt says what has been sent. A page that's taken off it is open again.
- A run is refused if a line of sent.txt isn't a page, or if a comment there holds a line break other than LF or CR LF, which could hide the pages after it.
- An open page that's taken out of grids.csv is removed, once its students have moved.
- Edits made by hand to an open page are overwritten. Files in pages/ that aren't named exactly as pages are ignored.
- A run is refused if a sent page's file is missing, or if any page's file is damaged or is a link. Deleting a damaged open page lets the next run rebuild it.
- `arrange` and `proofed` are refused if proofed.json is damaged. Deleting it makes every open page need a fresh proof.
- A page that changes, and then changes back to what was proofed, needs no fresh proof.
- `photo` is only text. The picture isn't opened, so a retake needs a new file name to get a fresh proof.
- The report names the removals that this run made, and not those of an earlier run that was killed.
