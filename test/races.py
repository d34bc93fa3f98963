#!/usr/bin/env python3
"""Changes a real tree while the built program is opening the papers in it."""
import errno
import os
import struct
import subprocess

from folders import enter_open_folder

GROUP = os.getegid()
NO_ID = 0xFFFFFFFF

# Their lines don't fit in a pipe, so the run can't get to the top folder until we read on.
PAPERS = [f"paper-{number}" for number in range(20_000)]


def make_file(path, mode):
    os.close(os.open(path, os.O_CREAT | os.O_WRONLY))
    os.chmod(path, mode)


def expect_stop(meddle):
    os.chmod("tree", 0o700)
    for paper in PAPERS:
        make_file(f"tree/{paper}", 0o600)
    arguments = [os.environ["PROGRAM"], "apply", "-g", str(GROUP), "tree", "list"]
    with subprocess.Popen(arguments, stdout=subprocess.PIPE, stderr=subprocess.PIPE, text=True) as run:
        assert run.stdout.readline().startswith("open ")
        meddle()
        output, errors = run.stdout.read(), run.stderr.read()
    assert run.returncode == 3 and "has changed since it was examined" in errors, errors
    assert " .\n" not in output and mode_of("tree") == 0o700


def mode_of(path):
    return os.stat(path).st_mode & 0o777


def give_acl(path):
    """Names another group in an ACL. Its mask is the group's bits, so the mode stays as it is."""
    mode = mode_of(path)
    entries = [(1, mode >> 6, NO_ID), (4, 5, NO_ID), (8, 5, GROUP + 1), (16, mode >> 3 & 7, NO_ID), (32, mode & 7, NO_ID)]
    value = struct.pack("<I", 2) + b"".join(struct.pack("<HHI", *entry) for entry in entries)
    os.setxattr(path, "system.posix_acl_access", value)


enter_open_folder()
os.mkdir("tree")
with open("list", "w") as listing:
    listing.write("\n".join(PAPERS))

expect_stop(lambda: make_file("tree/draft", 0o644))
os.remove("tree/draft")
try:
    expect_stop(lambda: give_acl("tree"))
    os.removexattr("tree", "system.posix_acl_access")

    # This paper is the last to be opened.
    expect_stop(lambda: give_acl("tree/paper-0"))
    assert mode_of("tree/paper-0") == 0o600
except OSError as error:
    if error.errno != errno.EOPNOTSUPP:
        raise
    with open(os.environ["SKIP_FILE"], "w") as skip:
        skip.write("this disk has no ACLs")
