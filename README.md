# Nobody Falls Off the Page

`yearbook` is a Linux command for the committee that lays out a school yearbook's portraits. You give it the roster and the size of each page, and it puts the students on the pages in alphabetical order, with one file for each page.

It's meant for the weeks when the roster keeps changing while pages are going to the printer. One late portrait can push a student off the end of every following page. `yearbook` moves them all along without leaving anyone out, and tells you which pages need a fresh proof. A page that has been sent to the printer never changes, and students who can't fit alphabetically around the sent pages go on the *late page*. If the program is killed, or the power fails, run it again and it finishes the job.

## From three files to a sent page

Build it from the top of this project, with `stet build -o tmp/yearbook`. A book is a folder, and the committee writes three files in it. roster.csv lists the students, grids.csv gives each page's rows and columns, and sent.txt lists the pages that have gone to the printer. Start with a copy of the sample:

    $ PATH=$PWD/tmp:$PATH
    $ cp -R sample tmp/book
    $ head -n 3 tmp/book/roster.csv
    id,last_name,first_name,photo
    101,Abara,Chidi,photos/101.jpg
    102,Álvarez,Inés,photos/102.jpg
    $ cat tmp/book/grids.csv
    page,rows,columns
    1,2,2
    2,2,2
    3,2,2
    late,1,2
    $ cat tmp/book/sent.txt
    # The pages that have gone to the printer, one on each line.

`arrange` writes the pages in tmp/book/pages. Once you've read their proofs, say so with `proofed`:

    $ yearbook arrange tmp/book
    Wrote page 1
    Wrote page 2
    Wrote page 3
    Wrote the late page
    Pages that need fresh proofs: 1 2 3 late
    $ yearbook proofed tmp/book 1 2 3 late
    No page needs a fresh proof.

When the roster changes, run `arrange` again:

    $ echo '111,Bell,Jo,photos/111.jpg' >> tmp/book/roster.csv
    $ yearbook arrange tmp/book
    Wrote page 3
    Wrote page 2
    Wrote page 1
    Pages that need fresh proofs: 1 2 3

Run `send` before you give a page to the printer. It's refused unless `arrange` has nothing left to do, and each new page that you name has been proofed as it is. After that, a student who belongs on that page goes on the late page:

    $ yearbook proofed tmp/book 1 2 3
    No page needs a fresh proof.
    $ yearbook send tmp/book 2
    Sent page 2
    $ echo '112,Fox,Sam,photos/112.jpg' >> tmp/book/roster.csv
    $ yearbook arrange tmp/book
    Wrote the late page
    On the late page: Fox, Sam (112)
    Pages that need fresh proofs: late

`yearbook show BOOK` draws the pages, and `yearbook arrange BOOK --dry-run` says what a run would do.

| Exit code | Means |
|-|-|
| 0 | The command is done. |
| 1 | `arrange` is done, but the sent pages show a student twice, which can't be mended. |
| 2 | It was refused, and no page has changed or been sent. The message says what to put right. |
| 3 | It stopped partway, or sent.txt may not have been saved, or the report couldn't be printed. Do what the message says, and run it again. |

## The book's folder

A page is *open* until sent.txt lists it.

| File | Written by | Holds |
|-|-|-|
| roster.csv | the committee | The columns `id`, `last_name`, `first_name` and `photo`. The last two may be blank. |
| grids.csv | the committee | The columns `page`, `rows` and `columns`. A page is a number, or `late`. |
| sent.txt | `send`, or the committee | A sent page on each line, and comments after `#`. It may be empty, but not missing. |
| pages/ | `arrange` | page-001.json and so on, and late.json, each with its grid and its portraits, row by row. While pages trade portraits in a circle, one portrait waits in overflow.json. |
| proofed.json | `proofed` | A fingerprint of each page at its last proof. |

A CSV file is refused if any cell holds a line break, even in quotes, since two stray quotes would otherwise swallow the rows between them. Commands take turns by locking the folder, so another program can read all the pages at one moment with `flock -s BOOK COMMAND`.

## Sections

To give each grade or class its own pages, add a `section` column to both roster.csv and grids.csv, as in sample-grades/. A section's name is trimmed and then compared exactly, so `grade 9` isn't `Grade 9`. A blank cell or a missing column means the unnamed section.

Each section fills its own pages, which needn't be consecutive. Whoever can't fit goes on the one late page, even if another section has room. A student whose section changes moves, unless they're on a sent page. A numbered page's file records its section, and the late page's records each student's.

`proofed` and `send` take one `--section NAME` in place of pages. It stands for the numbered pages whose files have that section, though `proofed` passes over those that were sent:

    $ cp -R sample-grades tmp/grades
    $ yearbook arrange tmp/grades
    Wrote page 1
    Wrote page 2
    Wrote page 3
    Wrote page 4
    Wrote the late page
    On the late page, from Grade 9: Ito, Ann (5)
    Pages that need fresh proofs: 1 2 3 4 late
    $ yearbook proofed tmp/grades --section 'Grade 9'
    Pages that need fresh proofs: 3 4 late
    $ yearbook send tmp/grades --section 'Grade 9'
    Sent page 1
    Sent page 2

`arrange --section NAME` brings just one section up to date. The other sections' edits wait, so here Dean isn't placed yet:

    $ echo '9,Adams,Lee,photos/9.jpg,Grade 10' >> tmp/grades/roster.csv
    $ echo '10,Dean,Sam,photos/10.jpg,Grade 9' >> tmp/grades/roster.csv
    $ yearbook arrange tmp/grades --section 'Grade 10'
    Wrote page 4
    Wrote page 3
    Pages that need fresh proofs: 3 4 late

Its lines about students, and exit code 1, cover only that section, but its list of proofs covers the whole book. A mistake in any section's rows still stops it, and `send` still needs the whole book to be finished.

**Moving a student between two sections' open pages takes a plain `arrange`.** Arranging either section alone would leave them on no page or on two, so it's refused. The same can happen when a page changes section, or after a killed run.

## What to take care over

- **Never reuse an id, or renumber the rows.** A student is known only by id, so a newcomer with an old id is taken for the same student with a corrected name. If that id is on a sent page, the newcomer gets no place, and the run still exits with 0. The only sign is a line such as `Corrected, but already sent on page 1: Cho, Min (2), now Young, Al on the roster`. On an open page, the newcomer replaces the old student, who isn't named as having left.
- **A roster that's cut short is taken at its word.** Whoever is missing is taken off the open pages without asking, and restoring the roster restores the book. The report begins with a `No longer in the book` line for each. Read those lines even if the run stops, since the next run only names those who are still on a page.
- **A repeated header row can become a student,** as when two exports are joined. Delete the second header first.
- **A heading that isn't recognized is ignored.** So if neither file's `section` column is recognized, as when both are headed `grade`, the sections are merged without a word.
- **`proofed` marks a page as it is now,** and not as it was when its proof was made. If `arrange` has changed the page since then, read a new proof first.
- **A retake needs a new file name.** The program never opens a picture, so it only asks for a fresh proof if the `photo` cell changes.
- **Only sent.txt says what has been sent,** so deleting a line reopens that page without a word. An edit by hand gets none of `send`'s checks. Make it when no command is running, or under `flock BOOK COMMAND`. Otherwise a page that's being written may still change, and the run then tells you to put the printer's copy back, unless it's killed or fails first. `send` stops if the file is edited under it, but an edit in the instant before it replaces the file is lost.
- **A sent page has to stay as it was at its last proof,** even if it was listed by hand. If it doesn't, as when a backup is restored, `arrange` and `send` are refused. Put the printer's copy back or, if the file is what the printer has, run `proofed` with that page's number, or `late`.
- **A sent page with no proof on record is trusted as it is.** So is one that was restored along with a proofed.json that matches it. Deleting proofed.json has that effect on every sent page, and makes every open page need a fresh proof.

## What's proved

Stet's prover shows that these hold for any roster, grids and pages, including pages that a kill left. `stet prove --list-claims` gives the exact claims.

- **Nobody falls off.** Whichever page a run stops after, each student who is on the roster and was on a page is still on one. Anyone else only leaves once a line that names them has been printed, and if that fails, no page changes.
- **Everybody is in the book once.** After a plain `arrange`, each student on the roster is on exactly one open page, or else only on sent pages. The open pages hold nobody else, and have the roster's names and photos. The overflow page is gone.
- **Sent pages stay as they are.** No run writes or removes a page that it has found in sent.txt, which it reads again before each change. Nothing is arranged or sent while a sent page differs from its last proof.
- **The layout is in order.** After a plain `arrange`, the open pages are the ones in grids.csv, and none holds more than its grid. Each section's open pages hold only its own students, fill from the front, and are alphabetical with each other and with its sent pages. No other such layout would leave fewer students late, and a book is only refused for lack of room if none would fit.
- **Running it again finishes the job.** If a plain `arrange` stops after any page, and the three files stay the same, the next one plans the same finished book.
- **Sections keep apart.** Adding, removing or renaming a student changes no numbered page of another section. `arrange --section` touches no other section's numbered page, leaves their late students as they are, and lays out its own numbered pages as a plain run would. That it leaves nobody off, and none of its own students on a second page, is checked on every run.
- **No changed page misses its proof.** `arrange` finds just the open pages that have had no proof or have changed since their last one, whichever run changed them. `proofed` marks just the pages that it's given.
- **`send` only adds proofed pages of a finished book.** It keeps all that sent.txt had, adds the named pages in one save, and changes no page.
- **No row swallows another.** No cell of an accepted CSV file holds a line break, and no line of sent.txt is passed over unless it's blank or a comment.
- **`arrange` does what it planned.** It locks the book and plans from the files that it then reads. It makes the changes in order, and asks for each to be on the disk before the next. A dry run changes no page, and nor does a run that exits with 2.
- **The program's own code never indexes out of range,** or breaks a rule of its types.

## What's only tested

- The order of names is tested. The proofs use the program's own order, and don't show that it's the one a reader expects.
- Reading the command line is tested, and so is turning each CSV row into a student or a page.
- The wording and order of the report, what `show` draws, which refusal is given, and exit codes 1 and 3 are tested.
- It's tested that a page which receives a portrait is written before the one that gives it up, and that the overflow page is only used when no order of writes would do. After a kill, it may be used when it needn't be.
- It's tested that running `arrange --section` or `send` again finishes the job, and that a book without sections has no trace of them in its files.
- Kills, power cuts, a failing disk, links and two commands at once are tested on a simulated machine. The scripts in test/ kill the real program, and give it named pipes, a full output and 50,000 students.

## What's taken on trust

- Stet's compiler and libraries, the operating system and the disk are trusted to make a save atomic, to keep what was synced through a power cut, and to let the lock keep others out. Running out of memory isn't covered.
- Other programs are trusted not to edit the folder during a run unless they take the lock.
- A sent page's file is trusted to be what the printer has, and two different pages never to share a SHA-256 fingerprint.
- Someone is trusted to read the proofs and the report. A report that was sent to a file may not survive a power cut.

## Working on it

src/main.stet has the commands, and each other module in src/ begins by saying what it's for. The tests of whole commands are in src/scenes/, by subject. NOTES.md has the rules that must always hold, and the finer ones that this page leaves out. To check a change, run `stet prove --thorough` and then `stet test --thorough --scripts`.
