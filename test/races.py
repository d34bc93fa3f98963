#!/usr/bin/env python3
"""Changes a real tree while the built program is opening the papers in it."""
import errno
import fcntl
import os
import struct
import subprocess
import tempfile
import time

from folders import enter_open_folder

GROUP = os.getegid()
NO_ID = 0xFFFFFFFF

# Their lines don't fit in a pipe, so the run can't get to the top folder until we read on.
PAPERS = [f"paper-{number}" for number in range(20_000)]


def make_file(path, mode):
    os.close(os.open(path, os.O_CREAT | os.O_WRONLY))
    os.chmod(path, mode)


def expect_stop(meddle):
    os.chmod("tree", 0o700)
    for paper in PAPERS:
        make_file(f"tree/{paper}", 0o600)
    arguments = [os.environ["PROGRAM"], "apply", "-g", str(GROUP), "tree", "list"]
    with subprocess.Popen(arguments, stdout=subprocess.PIPE, stderr=subprocess.PIPE, text=True) as run:
        assert run.stdout.readline().startswith("open ")
        meddle()
        output, errors = run.stdout.read(), run.stderr.read()
    assert run.returncode == 3 and "has changed since it was examined" in errors, errors
    assert " .\n" not in output and mode_of("tree") == 0o700


def mode_of(path):
    return os.stat(path).st_mode & 0o777


def give_acl(path):
    """Names another group in an ACL. Its mask is the group's bits, so the mode stays as it is."""
    mode = mode_of(path)
    entries = [(1, mode >> 6, NO_ID), (4, 5, NO_ID), (8, 5, GROUP + 1), (16, mode >> 3 & 7, NO_ID), (32, mode & 7, NO_ID)]
    value = struct.pack("<I", 2) + b"".join(struct.pack("<HHI", *entry) for entry in entries)
    os.setxattr(path, "system.posix_acl_access", value)


def full_pipe():
    reader, writer = os.pipe()
    os.write(writer, bytes(fcntl.fcntl(writer, fcntl.F_GETPIPE_SZ)))
    return reader, writer


# Each kind of entry that the way leads to. The run opens "z-opened" first, and tightens nothing.
SMALL = {
    "": 0o770,
    "closed/": 0o770,
    "neighbor": 0o660,
    "way/": 0o770,
    "way/neighbor": 0o660,
    "way/ready": 0o644,
    "way/waiting": 0o640,
    "z-opened": 0o640,
}


def expect_stop_after_first_step(path, meddle):
    """Expects that a change to this entry stops the run, and that it adds no right to it or the top."""
    tree = tempfile.mkdtemp(dir=".")
    for name, mode in SMALL.items():
        if name.endswith("/"):
            os.mkdir(f"{tree}/{name}")
        elif name:
            make_file(f"{tree}/{name}", mode)
        os.chmod(f"{tree}/{name}", mode)

    reader, writer = full_pipe()
    arguments = [os.environ["PROGRAM"], "apply", "-g", str(GROUP + 2), "--allow-others", tree, "-"]
    with subprocess.Popen(arguments, stdin=subprocess.PIPE, stdout=writer, stderr=subprocess.PIPE) as run, open(reader, "rb") as output:
        os.close(writer)
        run.stdin.write(b"way/ready\nway/waiting\nz-opened")
        run.stdin.close()
        while mode_of(f"{tree}/z-opened") != 0o644:
            assert run.poll() is None
            time.sleep(0.01)
        meddle(f"{tree}/{path}")
        mode = mode_of(f"{tree}/{path}")
        output.read()
        errors = run.stderr.read()
    assert run.returncode == 3 and b"has changed since it was examined" in errors, (path, errors)
    assert (mode_of(tree), mode_of(f"{tree}/{path}")) == (0o770, mode), path


enter_open_folder()
os.mkdir("tree")
with open("list", "w") as listing:
    listing.write("\n".join(PAPERS))

expect_stop(lambda: make_file("tree/draft", 0o644))
os.remove("tree/draft")
try:
    expect_stop(lambda: give_acl("tree"))
    os.removexattr("tree", "system.posix_acl_access")

    # This paper is the last to be opened.
    expect_stop(lambda: give_acl("tree/paper-0"))
    assert mode_of("tree/paper-0") == 0o600

    for path in SMALL:
        expect_stop_after_first_step(path, give_acl)
except OSError as error:
    if error.errno != errno.EOPNOTSUPP:
        raise
    with open(os.environ["SKIP_FILE"], "w") as skip:
        skip.write("this disk has no ACLs")
