# Nobody Falls Off the Page

`yearbook` arranges portraits alphabetically on a yearbook's pages, with one file for each page. When the roster changes, it writes each page that receives a portrait before the page that gives it up, so no student is ever on no page. If pages trade portraits in a circle, it parks one on a temporary overflow page. Pages that have gone to the printer never change, and students who can't fit alphabetically around them go on the late page.

If it's killed, or the power fails, run it again. It keeps no journal: it reads the pages, finishes the job and removes the duplicates.

## Try it

Build it with `stet build -o tmp/yearbook`, and then:

    $ PATH=$PWD/tmp:$PATH
    $ cp -R sample tmp/book
    $ yearbook arrange tmp/book
    Wrote page 1
    Wrote page 2
    Wrote page 3
    Wrote the late page
    Pages that need fresh proofs: 1 2 3 late
    $ yearbook proofed tmp/book 1 2 3 late
    No page needs a fresh proof.

A late portrait ripples through the book, last page first:

    $ echo '111,Bell,Jo,photos/111.jpg' >> tmp/book/roster.csv
    $ yearbook arrange tmp/book
    Wrote page 3
    Wrote page 2
    Wrote page 1
    Pages that need fresh proofs: 1 2 3

Page 2 goes to the printer, and then a portrait turns up that belongs on it:

    $ yearbook proofed tmp/book 1 2 3
    No page needs a fresh proof.
    $ echo 2 >> tmp/book/sent.txt
    $ echo '112,Fox,Sam,photos/112.jpg' >> tmp/book/roster.csv
    $ yearbook arrange tmp/book
    Wrote the late page
    On the late page: Fox, Sam (112)
    Pages that need fresh proofs: late

`yearbook show BOOK` draws the pages, and `yearbook arrange BOOK --dry-run` says what a run would do.

## The book's folder

| File | Written by | Holds |
|-|-|-|
| roster.csv | the committee | The columns `id`, `last_name`, `first_name` and `photo`. The last two may be blank. |
| grids.csv | the committee | The columns `page`, `rows` and `columns`. A page is a number, or `late`. |
| sent.txt | the committee | A sent page on each line, and comments after `#`. It may be empty, but not missing. |
| pages/ | `arrange` | page-001.json and so on, late.json, and overflow.json while it's needed. Each has its grid and its portraits, row by row. |
| proofed.json | `proofed` | A fingerprint of each page at its last proof. |

List a page in sent.txt before you send it, and send pages only after a run has finished. Commands take turns by an `flock` on the book's folder, so another program can read all the pages at one moment with `flock -s BOOK COMMAND`.

| Exit code | Means |
|-|-|
| 0 | Done. |
| 1 | Done, but the sent pages show a student twice, which can't be mended. |
| 2 | Refused, and no page has changed. The message says what to put right. |
| 3 | Stopped partway, or the report couldn't be printed. Run it again. |

## What's proved

For any roster, grids and pages, including those that a kill left, a plan that isn't refused has these properties (src/arrangement.stet, src/flow.stet):
- After each of its steps, every student who is on the roster and was on a page is still on a page.
- After its last step, there's no overflow page. A student who is on a sent page is on no open one. Every other student on the roster is on exactly one page, and nobody else is on an open page.
- No step writes or removes a sent page, and each open page ends with the grid that was asked for.

It's also proved that `arrange` takes just those steps, in order, asks for each to be on the disk before the next, and stops at the first failure. It rereads sent.txt before each step, and doesn't take one whose page is listed there. A dry run takes none (src/main.stet, src/storage.stet).

## What's only tested or checked

- That no page holds more than its grid is checked whenever a page is made or read.
- Alphabetical order, who goes on the late page, and when a run is refused are tested. The layout is compared with a slow model.
- That the overflow page is used only when no order of writes would do is tested against every order of three pages.
- Reading the committee's files, turning a step into the right file, the list of proofs and the report are tested.
- Kills, power cuts, a failing disk and two commands at once are tested on a simulated machine. test/kills.py also stops and kills the real program in mid-run, and test/large.py ripples through 50,000 students.
