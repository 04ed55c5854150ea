#!/usr/bin/env python3
"""Ripples one late portrait through a book far larger than any school's."""
import json, os, pathlib, random, subprocess

STUDENTS, PAGES = 50_000, 1_001
book = pathlib.Path("book")
rng = random.Random(1)


def run(*arguments):
    return subprocess.run([os.environ["PROGRAM"], *arguments], check=True, capture_output=True, text=True).stdout


def names_in_book():
    files = [book / f"pages/page-{page:03}.json" for page in range(1, PAGES + 1)]
    return [portrait["last_name"] for file in files for portrait in json.loads(file.read_text())["portraits"]]


book.mkdir()
names = ["".join(rng.choices("bcdefghijklmnopqrstuvwxyz", k=9)) for _ in range(STUDENTS)]
roster = "id,last_name,first_name,photo\n" + "".join(f"{id},{name},Sam,{id}.jpg\n" for id, name in enumerate(names))
(book / "roster.csv").write_text(roster)
(book / "grids.csv").write_text("page,rows,columns\n" + "".join(f"{page},10,5\n" for page in range(1, PAGES + 1)))
(book / "sent.txt").write_text("")
run("arrange", book)
assert names_in_book() == sorted(names)

(book / "roster.csv").write_text(roster + "late,aaron,Sam,late.jpg\n")
assert run("arrange", book).splitlines()[:-1] == [f"Wrote page {page}" for page in range(PAGES, 0, -1)]
assert names_in_book() == ["aaron"] + sorted(names)

(book / "sent.txt").write_text("".join(f"{page}\n" for page in range(1, PAGES + 1, 2)))
assert run("arrange", book).startswith("No page had to change.")
open_pages = [str(page) for page in range(2, PAGES, 2)]
refusal = subprocess.run([os.environ["PROGRAM"], "send", book, *open_pages], capture_output=True, text=True)
assert refusal.returncode == 2 and all(f"page {page} needs a proof" in refusal.stderr for page in open_pages)
assert run("proofed", book, *open_pages) == "No page needs a fresh proof.\n"
assert run("send", book, *open_pages).splitlines() == [f"Sent page {page}" for page in open_pages]
assert sorted(map(int, (book / "sent.txt").read_text().split())) == list(range(1, PAGES + 1))
assert run("show", book).count(", Sam") == STUDENTS + 1
