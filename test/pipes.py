#!/usr/bin/env python3
"""Puts a real named pipe in place of each of the book's files. Nothing may wait for its writer."""
import os, pathlib, shutil, subprocess

SAMPLE = pathlib.Path(__file__).parent.parent / "sample"
ALL_FILES = ["roster.csv", "grids.csv", "sent.txt", "proofed.json"]
FILES_READ = {"arrange book": ALL_FILES, "send book 1": ALL_FILES, "proofed book 1": ["sent.txt", "proofed.json"]}


def run(command):
    return subprocess.run([os.environ["PROGRAM"], *command.split()], capture_output=True, text=True, timeout=20)


shutil.copytree(SAMPLE, "book")
assert run("arrange book").returncode == 0 and run("proofed book 1").returncode == 0
for command, names in FILES_READ.items():
    for name in names:
        os.rename(f"book/{name}", "kept")
        os.mkfifo(f"book/{name}")
        result = run(command)
        assert result.returncode == 2 and name in result.stderr, result
        os.replace("kept", f"book/{name}")
