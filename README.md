# Nobody Falls Off the Page

`yearbook` arranges portraits alphabetically on a yearbook's pages, with one file for each page. When the roster changes, it writes each page that receives a portrait before the page that gives it up, so no student is ever on no page. If pages trade portraits in a circle, it parks one on a temporary overflow page. Pages that have gone to the printer never change, and students who can't fit alphabetically around them go on the late page.

If it's killed, or the power fails, run it again. It keeps no journal: it reads the pages, finishes the job and removes the duplicates.

## Try it

Build it with `stet build -o tmp/yearbook`, and then:

    $ PATH=$PWD/tmp:$PATH
    $ cp -R sample tmp/book
    $ yearbook arrange tmp/book
    Wrote page 1
    Wrote page 2
    Wrote page 3
    Wrote the late page
    Pages that need fresh proofs: 1 2 3 late
    $ yearbook proofed tmp/book 1 2 3 late
    No page needs a fresh proof.

A late portrait ripples through the book, last page first:

    $ echo '111,Bell,Jo,photos/111.jpg' >> tmp/book/roster.csv
    $ yearbook arrange tmp/book
    Wrote page 3
    Wrote page 2
    Wrote page 1
    Pages that need fresh proofs: 1 2 3

Page 2 goes to the printer, and then a portrait turns up that belongs on it:

    $ yearbook proofed tmp/book 1 2 3
    No page needs a fresh proof.
    $ yearbook send tmp/book 2
    Sent page 2
    $ echo '112,Fox,Sam,photos/112.jpg' >> tmp/book/roster.csv
    $ yearbook arrange tmp/book
    Wrote the late page
    On the late page: Fox, Sam (112)
    Pages that need fresh proofs: late

`yearbook show BOOK` draws the pages, and `yearbook arrange BOOK --dry-run` says what a run would do.

## Sections

To give each grade or class its own pages, add a column `section` to roster.csv and grids.csv, as in sample-grades/:

    id,last_name,first_name,photo,section      page,rows,columns,section
    1,Abara,Chidi,photos/1.jpg,Grade 9         1,1,2,Grade 9
    2,Cho,Min,photos/2.jpg,Grade 9             2,1,2,Grade 9
    …                                          3,1,2,Grade 10
    6,Bell,Jo,photos/6.jpg,Grade 10            4,2,2,Grade 10
    …                                          late,1,2,

Each section fills its own pages, which needn't be consecutive. Whoever can't fit in their section goes on the one late page, even if another section has room:

    $ cp -R sample-grades tmp/grades
    $ yearbook arrange tmp/grades
    Wrote page 1
    Wrote page 2
    Wrote page 3
    Wrote page 4
    Wrote the late page
    On the late page, from Grade 9: Ito, Ann (5)
    Pages that need fresh proofs: 1 2 3 4 late
    $ yearbook show tmp/grades
    == page 1, Grade 9 (2 of 2 places)
    Abara, Chidi  Cho, Min

    == page 2, Grade 9 (2 of 2 places)
    Evans, Ruth  Haddad, Omar

    == page 3, Grade 10 (2 of 2 places)
    Bell, Jo  Kowalski, Ewa

    == page 4, Grade 10 (1 of 4 places)
    Nguyen, Bao

    == the late page (1 of 2 places)
    Ito, Ann [Grade 9]

`proofed` and `send` take `--section NAME` in place of pages. It stands for every numbered page whose file has that section, and never the late page. `proofed --section` leaves the sent pages' proofs alone:

    $ yearbook proofed tmp/grades --section 'Grade 9'
    Pages that need fresh proofs: 3 4 late
    $ yearbook send tmp/grades --section 'Grade 9'
    Sent page 1
    Sent page 2

A command takes one section, and is refused if `--section` is given twice. A section's name is trimmed and then compared exactly, so `grade 9` isn't `Grade 9`. A blank cell or a missing column means the unnamed section. A student whose section changes moves, unless they're on a sent page.

`arrange` and `send` are refused if the `late` line names a section, if a sent page's line has a different section from the one that it was sent with, or if a student's section has no numbered page. A book without sections needs no numbered page.

### One section at a time

`arrange BOOK --section NAME` brings one section up to date, with or without `--dry-run`. The other sections' numbered pages are left alone, and their edits wait. Here Dean isn't placed yet:

    $ echo '9,Adams,Lee,photos/9.jpg,Grade 10' >> tmp/grades/roster.csv
    $ echo '10,Dean,Sam,photos/10.jpg,Grade 9' >> tmp/grades/roster.csv
    $ yearbook arrange tmp/grades --section 'Grade 10'
    Wrote page 4
    Wrote page 3
    Pages that need fresh proofs: 3 4 late

A page counts by its line in grids.csv, or by its file if it has no line. The late page gets its grid and this section's late students, and the others on it stay as they are. The report's lines about students, and exit code 1, cover only this section, but its last line covers the whole book.

The files are still checked whole, and `send` still needs the whole book to be finished. The run is also refused if NAME is blank or no numbered page has it, unless the open late page still has one of its students.

**Moving a student between two sections' open numbered pages takes a plain `arrange`.** Arranging just the old section would leave them on no page, and just the new one would leave them on two, so both are refused, naming the student. The same can happen if a page with students on it changes section, or if a killed run left another section's student only on the overflow page.

## The book's folder

| File | Written by | Holds |
|-|-|-|
| roster.csv | the committee | The columns `id`, `last_name`, `first_name` and `photo`. The last two may be blank. It may also have `section`. |
| grids.csv | the committee | The columns `page`, `rows` and `columns`. A page is a number, or `late`. It may also have `section`. |
| sent.txt | `send`, or the committee | A sent page on each line, and comments after `#`. It may be empty, but not missing. |
| pages/ | `arrange` | page-001.json and so on, late.json, and overflow.json while it's needed. Each has its grid and its portraits, row by row. A named `section` is recorded once on a numbered page, and with each portrait on the late page. |
| proofed.json | `proofed` | A fingerprint of each page at its last proof. |

No cell of roster.csv or grids.csv may hold a line break (CR or LF), even in quotes, in the header or in a column that's ignored. Two stray quotes would otherwise swallow the rows between them. Such a file is refused, with the line where that row begins.

Take care over three things:
- **Never reuse an id, or renumber the rows.** A student is known only by id, so a newcomer with an old id is taken for the same student with a corrected name. If that id is on a sent page, the newcomer gets no place in the book, and the run still exits with 0. The only sign is a line such as `Corrected, but already sent on page 1: Cho, Min (2), now Young, Al on the roster`. If the id is on an open page, the newcomer replaces its student, who isn't named as having left.
- **A roster that's cut short is taken at its word.** Whoever is missing from it is taken off the open pages, and nothing asks first. The report begins with a `No longer in the book` line for each, and restoring the roster restores the book. Those lines are printed before any page changes, and if they can't be, no page does. So read them even if the run stops, since the next one only names those who are still on a page.
- **`proofed` marks a page as it is now,** and not as it was when its proof was printed. If `arrange` has changed the page since then, read a new proof first.

Commands take turns by an `flock` on the book's folder, so another program can read all the pages at one moment with `flock -s BOOK COMMAND`.

Run `send` before you give a page to the printer. It's refused unless the book is finished, so that `arrange` has nothing to do, and each page that you name has been proofed as it is or was sent already. It adds all the new pages to the end of sent.txt, or none of them.

Only sent.txt says what has been sent. You may still edit it by hand, and deleting a line reopens that page. An edit gets none of `send`'s checks, so make it when no command is running, or under `flock BOOK COMMAND`. Otherwise a page that's listed just as it's being written may still change. The run then stops, and tells you to put the printer's copy back. `send` stops too if sent.txt is edited under it, but an edit in the instant before it replaces the file is lost.

**A sent page has to stay as it was at its last proof,** even if it was listed by hand. If it isn't, as when a backup has been restored, `arrange` and `send` are refused, and name the page. Put the printer's copy back or, if the file is what the printer has, run `proofed` with that page's number, or `late`. A sent page with no proof on record is trusted as it is. So is one that was restored along with a proofed.json that matches it.

| Exit code | Means |
|-|-|
| 0 | Done. |
| 1 | `arrange` is done, but the sent pages show a student twice, which can't be mended. |
| 2 | Refused, and no page has changed or been sent. The message says what to put right. |
| 3 | Stopped partway, or sent.txt may not have been saved, or the report couldn't be printed. Do what the message says, and run it again. |

## What's proved

These hold for any roster, grids and pages, including those that a kill left. They're about runs that don't crash. The program's own code is proved never to index out of range or break a rule of its types, but that doesn't cover the inside of Stet's libraries, or running out of memory.

`arrange` first makes a *plan*, which is a list of *steps*. Each step writes or removes one page's file. A page is *open* unless sent.txt lists it. The proofs take a sent page's file to be what the printer has. Before a plan is made, the file is checked against its last proof, if it has had one.

**The steps** of a plan that isn't refused (src/arrangement.stet, src/ripple.stet):
- After each step, every student who is on the roster and was on a page is still on a page.
- No step writes or removes a sent page.
- After the last step, there's no overflow page.
- Without `--section`, a student who is on a sent page is then on no open one. Every other student on the roster is on exactly one page, and nobody else is on an open page.
- If a run without `--section` stops after any step, and the committee's files stay as they are, the next plan is accepted and ends in the same book.

**Removals** (src/main.stet, src/report.stet, src/notices.stet):
- Whoever was on a page is still on one after each step, unless their `No longer in the book` line was written to standard output before the first step. That doesn't show that anyone read it, or that a file which it went to survives a power cut.
- If those lines can't be written, no step is taken. Their wording and order, and the exit code 3, are only tested.

**The finished book,** without `--section` (src/flow.stet, in the terms of src/order.stet):
- It has every open page in grids.csv, with that grid and section, and no other open page. No open page holds more than its grid, and each portrait on one has the roster's name and photo. On the open late page, it has the roster's section too.
- Each open page is alphabetical, with ties by id. Whoever is on an open numbered page is in order with all the other numbered pages of their section, going by the names as printed on those that were sent.
- A student only goes past an open page of their section, where they'd be in order with its sent pages, if it's full of students who come before them.
- No other way of filling the open pages that keeps to the grids and the sections, and is in order with each section's sent pages, would leave fewer students late.
- If the students can be fitted in that way, with the rest on the late page, the plan is accepted. The only exceptions are a sent page whose file is missing, and the two refusals under Sections.

"Alphabetical" here means in the program's own order of names. That this is the order a reader would expect is only tested.

**Sections** (src/flow.stet, src/sections.stet, src/inputs.stet):
- In the finished book, everyone on an open numbered page belongs to its section.
- Given the same grids and sent pages, two accepted rosters that have the same students in a section give it the same numbered pages. So adding, removing or renaming a student changes no numbered page of another section.
- A plan is refused if a sent numbered page's line has a different section from its file, or if a student's section has no numbered page in grids.csv or sent. Neither refusal applies if no student, line or sent numbered page has a named section. Which page or student is named is only tested.
- If grids.csv is accepted, the late page gets no section from it.

**One section at a time** (src/one_section.stet, src/proofs/one_section.stet, src/arrangement.stet):
- No step writes, makes or removes a numbered page of another section. A page counts by its line in grids.csv, or by its file if it has no line.
- The section's numbered pages come out as a plain run would leave them, whenever that would be accepted too.
- The open late page has its grid from grids.csv, and is alphabetical. It holds just the section's late students, and the others who were on it, unchanged.
- Each of the section's students on the roster ends on exactly one page, or else only on sent pages. This is checked on every run, which is refused if it would leave one of them on another section's open page, or take anyone on the roster off their last page.
- A plan is only refused for one of these reasons. That an unknown section is always refused, and what a refusal says, are only tested.
  - A sent page's file is missing, or one of the two refusals under Sections applies.
  - The late page lacks room, or is needed and has been sent.
  - No numbered page has the section.
  - One of its students is on another section's open numbered page.
  - Another section's student is only on this one's open pages or the overflow page.

**Fresh proofs** (src/proofing.stet, src/main.stet):
- `arrange` finds just the open pages that have had no proof, or whose fingerprint has changed since their last one, whichever run wrote them. It never changes the record of proofs. That the report's last line then names each of those pages is only tested.
- Any change to a page's grid, section or portraits changes its fingerprint, unless SHA-256 has a collision. That covers a photo's file name and not the picture, so a retake needs a new name to get a fresh proof.
- `proofed` marks just the pages that it's given, as it read them under the lock. For `send`, `--section` means just the numbered pages whose files have that section, and for `proofed`, just the open ones among them. When they refuse a section is only tested.
- `arrange` and `send` make no plan, and so change nothing, unless each sent page that has a proof on record still has that fingerprint, as it was read under the lock. That check refuses no other book. What it says is only tested.
- A sent page's proof only changes if `proofed` is given that page by its number, or as `late`.

**Sending** (src/main.stet, src/storage.stet, src/inputs.stet):
- `send` only adds to sent.txt if `arrange` would accept the book, as it was read under the lock, and would leave every page as it is. Each page that it adds has the fingerprint of its last proof.
- The new sent.txt begins with all of the old one, and lists just the old pages and the named ones. That it's still accepted is only tested.
- `send` asks for the pages to be synced to the disk, and then saves sent.txt once. It saves or removes no page. It only reports once that save has succeeded, even if it had nothing to add. The report's wording, and which refusal it gives and when, are only tested.

**The files** (src/main.stet, src/storage.stet, src/inputs.stet, src/pages.stet):
- `arrange` locks the book's folder once, and makes its plan from the roster, the grids, the sent list and the pages that it then reads there. It reads every page's file that the folder lists, and fails if it can't.
- `arrange`, `proofed` and `send` act on the book, the pages and the options that were read from the command line. Reading it is only tested, and so is refusing a second `--section`.
- Exit code 0 or 1 means that a command finished, and 2 means that it took no step and didn't save sent.txt. The rest of the exit codes' table is only tested.
- A command only reads a file that it has just found to be an ordinary file, or a link to one. proofed.json only counts as missing if there's nothing of that name.
- If roster.csv or grids.csv is accepted, none of its cells holds a line break, so no row has swallowed another. That each row then becomes a student or a page is only tested.
- If sent.txt is accepted, the sent pages are just those that its lines name, and each other line is blank or a comment.
- Once a plan is accepted and its removals are printed, `arrange` asks for the pages to be synced, and then takes just the plan's steps, in order. It asks for each to be on the disk before the next, and stops at the first failure. A dry run or a refused run takes none.
- A step saves its own page under that page's file name, or removes that file. Two pages never have the same file name, and a saved page reads back the same.
- `arrange` rereads sent.txt before each step, and doesn't take one whose page is listed there. It reads it again after the step, and stops if the page is listed by then.

The proofs stop at Stet's library. They don't show that a save is atomic, that a sync survives a power cut, or that the lock keeps others out. They also can't cover a program that edits the folder without the lock: if a page is listed while it's being written, and the run is killed or fails before it reads sent.txt again, nothing says that the page changed.

## What's only tested or checked

- That a page's file holds no more than its grid is checked whenever it's read.
- The order of two names is tested on examples, and on generated names with accents, capitals and punctuation. That case, punctuation and Unicode's forms make no difference is tested one character at a time. The layout is also compared with a slow model that has its own order, on books with ties, with sections and with students who were corrected after their page was sent.
- That receiving pages are written first is tested on examples. That the overflow page is used only when no order of writes would do is tested against every order of three pages, for books without duplicates. After a kill, a duplicate may cause it to be used when it needn't be.
- Reading roster.csv and grids.csv is tested on generated files, and so is that a well-formed sent.txt is accepted. Reading their `section` columns is tested on examples. Refusing a comment that hides a line break is tested on examples.
- What the report says of each student is tested on generated books, and so is that each name on the roster is on a page or else in a plain run's report. What it and `show` say of sections is tested on examples, and so is whom it covers with `--section`.
- That running `arrange --section` again finishes its job is tested with a kill or a power cut at every file operation of one book, and a kill at each of another whose section is being dropped. A run of one section is also tested after a killed plain run of generated books, and beside another section's run. Its layout and its refusals are compared with a model on generated books.
- That a book without sections keeps the bytes of its pages, and its proofs, is tested on files from before there were sections.
- The paths that are made from the book's folder and a file's name, the ways to spell that folder, the clearing of half-written files, the refusal of links, and the rest of the report are tested.
- Kills, power cuts and a failing disk are tested on a simulated machine: on one book with a kill at every file operation, and on generated books at a sample of them, with and without sections. For those, the next run has to leave the same bytes as an undisturbed one, and list each changed page for a proof. Trading places between sections is tested with a kill or a power cut at every file operation. Two commands at once are tested there too, and so is sending a page at any moment of a run.
- On that machine, `send` is tested with kills, power cuts and a failing disk, after a killed `arrange`, beside the other commands, and with sent.txt edited under it. That a book is still finished once its pages are sent, so that `send` can be run again, is tested on generated books.
- test/kills.py stops and kills the real program in mid-run, and sees that it holds the lock then. test/large.py ripples through 50,000 students, and puts them in 500 sections and arranges one, and test/pipes.py puts real named pipes in place of the book's files. test/lost_output.sh gives it a full and a closed standard output.
