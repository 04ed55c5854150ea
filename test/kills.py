#!/usr/bin/env python3
"""Stops the built program at random moments on a real disk, looks at the pages, and kills it."""
import collections, fcntl, json, os, pathlib, random, signal, subprocess, time

PROGRAM = os.environ["PROGRAM"]
PAGES, PLACES, SENT_PAGE = 40, 6, 30
book = pathlib.Path("book")
rng = random.Random(1)


def random_name():
    return "".join(rng.choices("abcdefghijklmnopqrstuvwxyz", k=8))


def write_roster(roster):
    rows = "".join(f"{id},{name},,\n" for id, name in roster.items())
    (book / "roster.csv").write_text("id,last_name,first_name,photo\n" + rows)


def appearances():
    pages = [json.loads(file.read_text()) for file in (book / "pages").glob("[!.]*.json")]
    return collections.Counter(portrait["id"] for page in pages for portrait in page["portraits"])


def start():
    return subprocess.Popen([PROGRAM, "arrange", book], stdout=subprocess.DEVNULL, stderr=subprocess.PIPE)


def is_locked():
    folder = os.open(book, os.O_RDONLY)
    try:
        fcntl.flock(folder, fcntl.LOCK_SH | fcntl.LOCK_NB)
        return False
    except BlockingIOError:
        return True
    finally:
        os.close(folder)


def sent_file():
    file = book / f"pages/page-{SENT_PAGE:03}.json"
    return file.read_bytes(), file.stat().st_ino, file.stat().st_mtime_ns


book.mkdir()
grids = "".join(f"{page},1,{PLACES}\n" for page in range(1, PAGES + 1))
(book / "grids.csv").write_text(f"page,rows,columns\n{grids}late,20,20\n")
(book / "sent.txt").write_text("")
roster = {str(id): random_name() for id in range(220)}
write_roster(roster)
assert start().wait() == 0
(book / "sent.txt").write_text(f"{SENT_PAGE}\n")
printers_copy = sent_file()

# Each round corrects the roster again, and starts from whatever the last kill left.
moments_with_duplicates = 0
for round in range(40):
    del roster[rng.choice(list(roster))]
    roster[f"new-{round}"] = random_name()
    roster[rng.choice(list(roster))] = random_name()
    write_roster(roster)
    at_start = appearances()
    continuing = roster.keys() & at_start.keys()

    process = start()
    try:
        looks_left = rng.randrange(1, 12)
        while looks_left > 0:
            time.sleep(0.0003)
            os.kill(process.pid, signal.SIGSTOP)
            if os.waitid(os.P_PID, process.pid, os.WSTOPPED | os.WEXITED | os.WNOWAIT).si_code != os.CLD_STOPPED:
                break
            seen = appearances()
            assert continuing <= seen.keys(), f"fell off: {continuing - seen.keys()}"
            if max(seen.values()) > 1:
                assert seen == at_start or is_locked(), "the lock was let go in mid-run"
                moments_with_duplicates += 1
                looks_left -= 1
            os.kill(process.pid, signal.SIGCONT)
    finally:
        process.kill()
    assert process.wait() in (0, -signal.SIGKILL), process.stderr.read()
    assert continuing <= appearances().keys()
    assert sent_file() == printers_copy
assert moments_with_duplicates > 0, "no run was caught in the middle"

# A run waits for a reader that holds the folder's lock, and then finishes the job.
reader = os.open(book, os.O_RDONLY)
fcntl.flock(reader, fcntl.LOCK_SH)
before = appearances()
process = start()
assert b"waiting" in process.stderr.readline() and appearances() == before
os.close(reader)
assert process.wait() == 0

seen = appearances()
assert all(seen[id] == 1 for id in roster)
assert len(os.listdir(book / "pages")) == PAGES + 1, "an overflow page or a temporary file is left"
assert sent_file() == printers_copy
