#!/usr/bin/env python3
"""Runs the built program on real ACLs, which the simulated disk doesn't have."""
import errno
import os
import pwd
import struct
import subprocess
import sys

from folders import enter_open_folder

GROUP = os.getegid()
NO_ID = 0xFFFFFFFF


def make_file(path, named_group=None, named_user=None):
    open(path, "w").close()
    os.chmod(path, 0o640)
    if named_group is not None or named_user is not None:
        # The owner, the file's group, the named user or group, the mask and everyone else.
        named = (2, 4, named_user) if named_group is None else (8, 4, named_group)
        entries = sorted([(1, 6, NO_ID), (4, 0, NO_ID), named, (16, 4, NO_ID), (32, 0, NO_ID)])
        value = struct.pack("<I", 2) + b"".join(struct.pack("<HHI", *entry) for entry in entries)
        os.setxattr(path, "system.posix_acl_access", value)


def expect(command, group, papers, exit_code, lines):
    arguments = [os.environ["PROGRAM"], command, "-g", str(group), "tree"]
    if command != "show":
        arguments.append("-")
    result = subprocess.run(arguments, input=papers, capture_output=True, text=True)
    assert (result.returncode, result.stdout.splitlines()) == (exit_code, lines), result


enter_open_folder()
os.mkdir("tree")
os.chmod("tree", 0o711)
try:
    make_file("tree/a", named_group=GROUP + 1)
except OSError as error:
    if error.errno != errno.EOPNOTSUPP:
        raise
    with open(os.environ["SKIP_FILE"], "w") as skip:
        skip.write("this disk has no ACLs")
    sys.exit(0)
make_file("tree/b", named_group=GROUP + 2)
make_file("tree/c")

expect("show", GROUP, "", 0, ["unsure   a: it has an ACL", "unsure   b: it has an ACL", "readable c"])

# For a group that the ACL of b names, that file is closed and the other is left as it is.
os.chmod("tree/c", 0o644)
KEPT = "kept     {}: its ACL may still give some members rights to it"
expect("plan", GROUP + 2, "c", 0, ["tighten  0640 -> 0600 b", KEPT.format("a"), "shared   c"])

# A user whom the system doesn't know may be a member. The user "nobody" is known, and isn't one.
make_file("tree/d", named_user=3_999_999)
make_file("tree/e", named_user=pwd.getpwnam("nobody").pw_uid)
expect("plan", GROUP + 2, "c", 0, [
    "tighten  0640 -> 0600 b",
    "tighten  0640 -> 0600 d",
    KEPT.format("a"),
    KEPT.format("e"),
    "shared   c",
])
os.remove("tree/d")
os.remove("tree/e")

expect("apply", GROUP, "a\nc", 1, [
    "tighten  0711 -> 0710 .",
    "tighten  0640 -> 0600 a",
    "tighten  0640 -> 0600 b",
    "refused  a: it has an ACL, so modes alone don't say who may use it",
    "shared   c",
])
expect("show", GROUP, "", 0, ["readable c"])
