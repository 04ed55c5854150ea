# Reviews

## 2027-01-09, at 3691d3e

**No bug found.** Some cases that could hurt a user are listed below, for the owner to decide.

### What was tried, on the built program

- About 17,000 random runs of `arrange`, with and without `--section`, while students and pages came, went and changed section, and pages were proofed and sent. Each accepted run was repeated with a kill or a disk error set to strike at a rename, removal, write or sync, which stopped about 5,700 of them. Those were then run again, or left for the next edit. Nobody fell off or was doubled, no sent page or other section's page changed, and reruns left the same bytes. Dry runs, removals, late students and the list of proofs were reported rightly.
- Eight editors' runs at once, a student on two sent pages, a book inside another, and a full or closed standard output.
- Links for the book, pages/ and its other files; stray files in pages/; pages edited by hand; byte-order marks, CR endings, Latin-1, NULs and repeated columns; page numbers and grids at their limits.
- The order of 90 names with accents, punctuation and other scripts.
- 200,000 students on 10,000 pages, half of them sent. No command took over 5 s.

Real power cuts, file permissions and network disks weren't tried.

### For the owner to decide

The examples start from an arranged book with pages of two places. G9 has Abara and Cho on page 1, and Evans on page 2. G10 has Bell and Kow on page 3.

1. **A second `--section` silently replaces the first.** With pages 1 to 3 proofed, `send BOOK --section G9 --section G10` prints only `Sent page 3`, and exits with 0. After a student is added to G9, `arrange` rewrites pages 1 and 2, which the user may believe were sent. `arrange` and `proofed` also take just the last. Many commands do this, but pages can be listed several at a time, so a user may expect the same of sections. Should it be refused, or mean both?
2. **A line that's lost from sent.txt reopens its page without a word.** Send pages 1 and 2, cut sent.txt back to `1`, as saving an old copy would, and add Dean to G9. `arrange` prints `Wrote page 2`, and exits with 0. README.md says that only sent.txt counts. Should a run say when it changes a page that was once sent?
3. **A sent page's file is trusted, even if it's no longer what was sent.** Add Aa to G9, arrange, and proof and send page 1, which now has Aa and Abara. Put the older page-001.json back, as restoring a backup would. `arrange` takes Cho off page 2 as a duplicate, puts Aa on the late page, and exits with 0. The printed book would have no Cho, and Aa twice, though proofed.json still has the fingerprint of what was sent. Should a sent page that differs from its last proof be named?
4. **A page that's listed by hand while it's being written can change unnoticed.** Add Aa to G9, and list page 2 just before `arrange` replaces it. The run normally stops and says so. If it's killed just after that, or the next sync fails, no message says that a sent page changed, and the next run takes Cho off page 1. If the printer has the old page 2, Cho is on no printed page. README.md names this gap, and `send` avoids it.
5. **A roster that's cut short is taken at its word.** README.md says so, and those who are dropped are named. But a cut inside the last cell names nobody: with sections G1 and G10, losing the last two bytes of Kow's row moves Kow to G1's pages, with exit code 0. Should the report name students who change section?
6. **A page can be sent that nobody has read.** If `arrange` changes page 1 while its proof is out, `proofed BOOK 1` and `send BOOK 1` both succeed. A retake that's saved under the same file name needs no fresh proof either. NOTES.md names both.
7. **A repeated header becomes a student.** In a book without sections, joining two exported rosters with `cat` puts `last_name, first_name` on a page, with exit code 0. Only the proof would show it. Should that row be refused?

NOTES.md's open question also stands: a student who moves between two sections' open pages holds up both sections' `--section` runs. Both refusals name the student, and say to run a plain `arrange`.

## 2027-01-09, at cae7f48

A second review of the same code, which looked where the first didn't. **One small bug was found,** and it harms no book. There are four more cases for the owner to decide.

### The bug

**A book whose path ends in `/.` is refused by every command.**
- **Input:** `cp -R sample tmp/book`, and then `yearbook arrange tmp/book/.`
- **Right answer:** the same as for `tmp/book`, since it's the same folder. `tmp/book/./`, `tmp/book/pages/..` and a plain `.` inside the book all work.
- **What it did:** it changed nothing, exited with 2, and printed `yearbook: (an invalid path, such as one with a name that's empty, . or .., or contains a slash): the path or the operation is invalid`. So do `show`, `proofed`, `send` and `--dry-run`, and so do `./.`, `../.` and an absolute path that ends in `/.`.

### What was tried, on the built program

- File permissions: read-only and unreadable pages, lists and folders, a parent folder that can't be listed, and a strict umask. Modes were kept, and a run that was denied partway was finished by the next.
- The system calls of an `arrange` that needs the overflow page, and of a `send`. Each file is synced before its rename, and its folder before the next step.
- INT, TERM, HUP, QUIT and USR1 in mid-run, limits on open files and on file size, and the hidden files that a killed `send` or `proofed` leaves.
- About 40 ways to spell the book's path, and about 30 odd command lines. Absolute and roundabout links, a backup made of hard links, a book in shared memory, and stray files that look like half-written ones.
- 10,000 generated rosters, about two thirds of them damaged. The 5,000 or so that were accepted were compared with Python's CSV reader, and differed only as in case 11.
- The place in the alphabet of each letter in Unicode's main Latin blocks. Only rare ones, such as phonetic and click letters, come after Z.
- 50,000 students who all have one name, are all late, are all renamed, all leave, or are in 10,000 sections. No command took over 4 s.

Real power cuts, network disks and a book shared between user accounts weren't tried.

### For the owner to decide

The examples start from the same book as above, where Abara, Cho, Evans, Bell and Kow have the ids 1 to 5.

8. **A newcomer who gets a sent student's id is left out of the book, and is never named.** Proof and send page 1, and replace Cho's row by one for Young, with the same id. `arrange` prints `Corrected, but already sent on page 1: Cho, C (2)`, and exits with 0. Young is on no page, and `send` accepts the rest of the book. Ids that are row numbers do the same: add Aa at the top and renumber, and Aa is on no page while Cho is on two. NOTES.md says that a student is known by id. Should that line also give the roster's name, so that it can't pass for a mended spelling?
9. **A removal is never named if its run stops.** Delete Abara's row, and let the disk fill up between pages 1 and 2. The run exits with 3, and says to run it again. The next prints `Duplicate removed: Evans, E (3)` and exits with 0, and neither mentions Abara. It's the same if the report can't be printed. NOTES.md names this gap only for a kill, and README.md relies on the report to catch a roster that's cut short. Should removals be named before the first page changes?
10. **A page that's listed by hand during a `send` can be unlisted without a word.** Proof page 1, and add `3` to sent.txt just before `send BOOK 1` replaces the file. It exits with 0, and sent.txt has only `1`. After Aa is added to G10, `arrange` rewrites page 3. README.md names this gap, and it was only seen by holding up the rename. Is that warning enough?
11. **If neither file's `section` heading is recognized, the sections are silently merged.** Head that column `grade` in both roster.csv and grids.csv, or put a no-break space after `section`, which looks no different. `arrange` puts Abara of G9 and Bell of G10 on page 1, and exits with 0. Other columns are meant to be ignored, but a no-break space is trimmed from a section's name. Should it be trimmed from a heading too, and should a column that grids.csv doesn't know be refused?
