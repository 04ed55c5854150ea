#!/usr/bin/env python3
"""Takes each command through books of 50,000 students, far more than any school has.

Each scene is a function, which is given a folder of its own and makes its book there.
"""
import json, os, pathlib, random, subprocess

STUDENTS, PAGES, SECTIONS = 50_000, 1_001, 500
rng = random.Random(1)
NAMES = ["".join(rng.choices("bcdefghijklmnopqrstuvwxyz", k=9)) for _ in range(STUDENTS)]  # By id.

# The book without sections has one page to spare. Aaron comes before everyone else.
HEADER, AARON = "id,last_name,first_name,photo\n", "late,aaron,Sam,late.jpg\n"
ROSTER = HEADER + "".join(f"{id},{name},Sam,{id}.jpg\n" for id, name in enumerate(NAMES))
GRIDS = "page,rows,columns\n" + "".join(f"{page},10,5\n" for page in range(1, PAGES + 1))

# In the other book, each section has two full pages that are far apart, and the late page is blank.
SECTIONED_ROSTER = "id,last_name,first_name,photo,section\n" + "".join(
    f"{id},{name},Sam,{id}.jpg,Class {id % SECTIONS}\n" for id, name in enumerate(NAMES)
)


def sectioned_grids(late_places):
    lines = "".join(f"{page},10,5,Class {(page - 1) % SECTIONS}\n" for page in range(1, 2 * SECTIONS + 1))
    return f"page,rows,columns,section\n{lines}late,1,{late_places},\n"


def run(*arguments):
    return subprocess.run([os.environ["PROGRAM"], *arguments], check=True, capture_output=True, text=True).stdout


def refusal_of(*arguments):
    result = subprocess.run([os.environ["PROGRAM"], *arguments], capture_output=True, text=True)
    assert result.returncode == 2
    return result.stderr


def make_arranged_book(book, roster, grids):
    book.mkdir()
    (book / "roster.csv").write_text(roster)
    (book / "grids.csv").write_text(grids)
    (book / "sent.txt").write_text("")
    run("arrange", book)


def page_file(book, page):
    return book / f"pages/page-{page:03}.json"


def names_on(book, page):
    return [portrait["last_name"] for portrait in json.loads(page_file(book, page).read_text())["portraits"]]


def names_in(book):
    return [name for page in range(1, PAGES + 1) for name in names_on(book, page)]


def a_late_portrait_ripples_through_every_page(book):
    make_arranged_book(book, ROSTER, GRIDS)
    assert names_in(book) == sorted(NAMES)

    (book / "roster.csv").write_text(ROSTER + AARON)
    assert run("arrange", book).splitlines()[:-1] == [f"Wrote page {page}" for page in range(PAGES, 0, -1)]
    assert names_in(book) == ["aaron"] + sorted(NAMES)


def every_other_page_is_proofed_and_sent(book):
    make_arranged_book(book, ROSTER + AARON, GRIDS)
    (book / "sent.txt").write_text("".join(f"{page}\n" for page in range(1, PAGES + 1, 2)))
    assert run("arrange", book).startswith("No page had to change.")

    open_pages = [str(page) for page in range(2, PAGES, 2)]
    refusal = refusal_of("send", book, *open_pages)
    assert all(f"page {page} needs a proof" in refusal for page in open_pages)
    assert run("proofed", book, *open_pages) == "No page needs a fresh proof.\n"
    assert run("send", book, *open_pages).splitlines() == [f"Sent page {page}" for page in open_pages]
    assert sorted(map(int, (book / "sent.txt").read_text().split())) == list(range(1, PAGES + 1))
    assert run("show", book).count(", Sam") == STUDENTS + 1


def a_sent_page_that_was_replaced_is_named(book):
    make_arranged_book(book, ROSTER + AARON, GRIDS)
    pages = [str(page) for page in range(1, PAGES + 1)]
    run("proofed", book, *pages)
    run("send", book, *pages)

    page_file(book, 500).write_text(page_file(book, 502).read_text())
    assert refusal_of("arrange", book).startswith("yearbook: page 500 was sent")


def a_lost_roster_names_far_more_removals_than_a_pipe_holds(book):
    make_arranged_book(book, ROSTER + AARON, GRIDS)
    (book / "roster.csv").write_text(HEADER + AARON)
    assert run("arrange", f"{book}/.").splitlines()[:STUDENTS] == [
        f"No longer in the book: {name}, Sam ({id})" for name, id in sorted(zip(NAMES, range(STUDENTS)))
    ]
    assert names_in(book) == ["aaron"]


def one_section_overflows_and_is_sent(book):
    make_arranged_book(book, SECTIONED_ROSTER, sectioned_grids(late_places=1))
    for index in range(2 * SECTIONS):
        section, start = index % SECTIONS, index // SECTIONS * 50
        assert json.loads(page_file(book, index + 1).read_text())["section"] == f"Class {section}"
        assert names_on(book, index + 1) == sorted(NAMES[section::SECTIONS])[start:][:50]

    (book / "roster.csv").write_text(SECTIONED_ROSTER + "late,aaron,Sam,late.jpg,Class 7\n")
    assert run("arrange", book).splitlines()[:3] == ["Wrote the late page", "Wrote page 508", "Wrote page 8"]
    run("proofed", book, "--section", "Class 7")
    assert run("send", book, "--section", "Class 7") == "Sent page 8\nSent page 508\n"
    assert f"{max(NAMES[7::SECTIONS])}, Sam [Class 7]" in run("show", book)


def one_section_is_arranged_while_another_waits(book):
    # Class 7 has been sent, and has a student on the late page.
    roster = SECTIONED_ROSTER + "late,aaron,Sam,late.jpg,Class 7\n"
    make_arranged_book(book, roster, sectioned_grids(late_places=1))
    run("proofed", book, "--section", "Class 7")
    run("send", book, "--section", "Class 7")

    (book / "roster.csv").write_text(roster + "x,aaron,Al,x.jpg,Class 8\ny,aaron,Jo,y.jpg,Class 9\n")
    (book / "grids.csv").write_text(sectioned_grids(late_places=2))
    last_name, last_id = max((NAMES[id], id) for id in range(8, STUDENTS, SECTIONS))
    assert run("arrange", book, "--section", "Class 8").splitlines()[:-1] == [
        "Wrote the late page",
        "Wrote page 509",
        "Wrote page 9",
        f"On the late page, from Class 8: {last_name}, Sam ({last_id})",
    ]


for scene in [
    a_late_portrait_ripples_through_every_page,
    every_other_page_is_proofed_and_sent,
    a_sent_page_that_was_replaced_is_named,
    a_lost_roster_names_far_more_removals_than_a_pipe_holds,
    one_section_overflows_and_is_sent,
    one_section_is_arranged_while_another_waits,
]:
    scene(pathlib.Path(scene.__name__))
