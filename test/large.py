#!/usr/bin/env python3
"""Ripples one late portrait through a book far larger than any school's."""
import json, os, pathlib, random, subprocess

STUDENTS, PAGES = 50_000, 1_001
book = pathlib.Path("book")
rng = random.Random(1)


def run(*arguments):
    return subprocess.run([os.environ["PROGRAM"], *arguments], check=True, capture_output=True, text=True).stdout


def names_in_book():
    files = [book / f"pages/page-{page:03}.json" for page in range(1, PAGES + 1)]
    return [portrait["last_name"] for file in files for portrait in json.loads(file.read_text())["portraits"]]


book.mkdir()
names = ["".join(rng.choices("bcdefghijklmnopqrstuvwxyz", k=9)) for _ in range(STUDENTS)]
roster = "id,last_name,first_name,photo\n" + "".join(f"{id},{name},Sam,{id}.jpg\n" for id, name in enumerate(names))
(book / "roster.csv").write_text(roster)
(book / "grids.csv").write_text("page,rows,columns\n" + "".join(f"{page},10,5\n" for page in range(1, PAGES + 1)))
(book / "sent.txt").write_text("")
run("arrange", book)
assert names_in_book() == sorted(names)

(book / "roster.csv").write_text(roster + "late,aaron,Sam,late.jpg\n")
assert run("arrange", book).splitlines()[:-1] == [f"Wrote page {page}" for page in range(PAGES, 0, -1)]
assert names_in_book() == ["aaron"] + sorted(names)

(book / "sent.txt").write_text("".join(f"{page}\n" for page in range(1, PAGES + 1, 2)))
assert run("arrange", book).startswith("No page had to change.")
open_pages = [str(page) for page in range(2, PAGES, 2)]
refusal = subprocess.run([os.environ["PROGRAM"], "send", book, *open_pages], capture_output=True, text=True)
assert refusal.returncode == 2 and all(f"page {page} needs a proof" in refusal.stderr for page in open_pages)
assert run("proofed", book, *open_pages) == "No page needs a fresh proof.\n"
assert run("send", book, *open_pages).splitlines() == [f"Sent page {page}" for page in open_pages]
assert sorted(map(int, (book / "sent.txt").read_text().split())) == list(range(1, PAGES + 1))
assert run("show", book).count(", Sam") == STUDENTS + 1

# One of the sent pages is replaced by another, and then put back.
file = book / "pages/page-500.json"
printed = file.read_text()
file.write_text((book / "pages/page-502.json").read_text())
refusal = subprocess.run([os.environ["PROGRAM"], "arrange", book], capture_output=True, text=True)
assert refusal.returncode == 2 and refusal.stderr.startswith("yearbook: page 500 was sent")
file.write_text(printed)

# The roster is lost once the pages have been reopened, so far more is printed than a pipe holds.
(book / "sent.txt").write_text("")
(book / "roster.csv").write_text("id,last_name,first_name,photo\nlate,aaron,Sam,late.jpg\n")
assert run("arrange", f"{book}/.").splitlines()[:STUDENTS] == [
    f"No longer in the book: {name}, Sam ({id})" for name, id in sorted(zip(names, range(STUDENTS)))
]
assert names_in_book() == ["aaron"]

# The same students in 500 sections, each with two pages that are far apart. One section overflows.
SECTIONS = 500
book = pathlib.Path("sections")
book.mkdir()
grids = "".join(f"{page},10,5,Class {(page - 1) % SECTIONS}\n" for page in range(1, 2 * SECTIONS + 1))
roster = "id,last_name,first_name,photo,section\n" + "".join(
    f"{id},{name},Sam,{id}.jpg,Class {id % SECTIONS}\n" for id, name in enumerate(names)
)
(book / "roster.csv").write_text(roster)
(book / "grids.csv").write_text(f"page,rows,columns,section\n{grids}late,1,1,\n")
(book / "sent.txt").write_text("")
run("arrange", book)
for page in range(2 * SECTIONS):
    saved = json.loads((book / f"pages/page-{page + 1:03}.json").read_text())
    section, start = page % SECTIONS, page // SECTIONS * 50
    assert saved["section"] == f"Class {section}"
    assert [portrait["last_name"] for portrait in saved["portraits"]] == sorted(names[section::SECTIONS])[start:][:50]

(book / "roster.csv").write_text(roster + "late,aaron,Sam,late.jpg,Class 7\n")
assert run("arrange", book).splitlines()[:3] == ["Wrote the late page", "Wrote page 508", "Wrote page 8"]
run("proofed", book, "--section", "Class 7")
assert run("send", book, "--section", "Class 7") == "Sent page 8\nSent page 508\n"
assert f"{max(names[7::SECTIONS])}, Sam [Class 7]" in run("show", book)

# Two sections get a late portrait each, and only one of them is arranged.
(book / "roster.csv").write_text(roster + "late,aaron,Sam,late.jpg,Class 7\nx,aaron,Al,x.jpg,Class 8\ny,aaron,Jo,y.jpg,Class 9\n")
(book / "grids.csv").write_text(f"page,rows,columns,section\n{grids}late,1,2,\n")
assert run("arrange", book, "--section", "Class 8").splitlines()[:-1] == [
    "Wrote the late page",
    "Wrote page 509",
    "Wrote page 9",
    "On the late page, from Class 8: {}, Sam ({})".format(*max((names[id], id) for id in range(8, STUDENTS, SECTIONS))),
]
