#!/usr/bin/env python3
"""Runs the built program on a wide tree, a deep one and odd names, and checks the modes on the disk."""
import os
import socket
import subprocess

from folders import enter_open_folder

FOLDERS = 200
FILES = 250
DEPTH = 900  # A path this deep is longer than the system accepts in one call.


def run(command, tree, papers):
    arguments = [os.environ["PROGRAM"], command, "-g", str(os.getegid()), tree]
    if command != "show":
        arguments.append("-")
    result = subprocess.run(arguments, input=b"\0".join(papers) + b"\0", capture_output=True)
    assert result.returncode == 0, (result.stdout[-500:], result.stderr)
    return result.stdout


def make_file(path, mode, **where):
    os.close(os.open(path, os.O_CREAT | os.O_WRONLY, mode, **where))


def mode_of(path, **where):
    return os.stat(path, **where).st_mode & 0o777


def wide():
    os.mkdir("wide", 0o700)
    paths = []
    for folder in range(FOLDERS):
        os.mkdir(f"wide/{folder}", 0o755)
        for number in range(FILES):
            is_paper = number % 2 == 0
            make_file(f"wide/{folder}/{number}", 0o600 if is_paper else 0o644)
            paths.append((f"{folder}/{number}", is_paper))

    papers = [path.encode() for path, is_paper in paths if is_paper]
    assert run("plan", "wide", papers) == run("apply", "wide", papers)
    assert mode_of("wide") == 0o750
    assert all(mode_of(f"wide/{folder}") == 0o710 for folder in range(FOLDERS))
    assert all(mode_of(f"wide/{path}") == (0o640 if is_paper else 0o600) for path, is_paper in paths)
    shown = set(run("show", "wide", []).splitlines())
    assert shown == {b"listable ."} | {b"readable " + paper for paper in papers}


def descend(visit):
    folder = os.open(".", os.O_RDONLY)
    for _ in range(DEPTH + 1):
        visit(folder)
        below = os.open("deep", os.O_RDONLY, dir_fd=folder)
        os.close(folder)
        folder = below
    return folder


def deep():
    bottom = descend(lambda folder: os.mkdir("deep", 0o700, dir_fd=folder))
    make_file("paper", 0o600, dir_fd=bottom)
    make_file("loose", 0o644, dir_fd=bottom)
    paper = b"deep/" * DEPTH + b"paper"
    run("apply", "deep", [paper])
    assert [mode_of(name, dir_fd=bottom) for name in (".", "paper", "loose")] == [0o710, 0o640, 0o600]
    assert run("show", "deep", []).splitlines()[-1] == b"readable " + paper


def odd():
    os.mkdir("odd", 0o700)
    os.symlink("odd", "link-to-odd")
    papers = [b"M\xe4rz", "März".encode(), b"two\nlines", b"-rf", b" ", b"x" * 255]
    for name in papers:
        make_file(b"odd/" + name, 0o600)
        make_file(b"odd/" + name[:-1] + b"~", 0o644)
    with socket.socket(socket.AF_UNIX) as listener:
        listener.bind("odd/socket")

    output = run("apply", "link-to-odd", papers)
    assert b"shared   M\\xe4rz\n" in output and b"shared   two\\x0alines\n" in output
    for name in os.listdir(b"odd"):
        expected = 0o640 if name in papers else 0o700 if name == b"socket" else 0o600
        assert mode_of(b"odd/" + name) == expected, name


enter_open_folder()
os.umask(0)
wide()
deep()
odd()
