#!/usr/bin/env python3
"""Gives a folder above the tree each kind of mode and ACL, and judges the report by acl(5)."""
import errno
import itertools
import os
import struct
import subprocess
import sys

from folders import enter_open_folder

OWN = os.getegid()
NAMED = [OWN + 1, OWN + 2]
USER = 3_999_999
NO_ID = 0xFFFFFFFF
ATTRIBUTE = "system.posix_acl_access"


def passes(user, groups, group_entries, user_entries, mask, others):
    if not mask:  # Linux doesn't read the ACL then.
        return others and OWN not in groups
    if user in user_entries:
        return user_entries[user] & mask & 1
    matching = [bits for group, bits in group_entries.items() if group in groups]
    return any(bits & mask & 1 for bits in matching) if matching else others


def set_rights(group_entries, user_entries, mask, others):
    entries = [(1, 7, NO_ID), (32, others, NO_ID)]
    entries += [(2, bits, user) for user, bits in user_entries.items()]
    entries += [(4, bits, NO_ID) if group == OWN else (8, bits, group) for group, bits in group_entries.items()]
    if mask is not None:
        entries.append((16, mask, NO_ID))
    os.setxattr("above", ATTRIBUTE, struct.pack("<I", 2) + b"".join(struct.pack("<HHI", *entry) for entry in sorted(entries)))


def check(group, group_entries, user_entries, mask, others):
    set_rights(group_entries, user_entries, mask, others)
    rights = (group_entries, user_entries, group_entries[OWN] if mask is None else mask, others)
    members = [
        (user, {group, *more})
        for user in (USER, USER + 1)
        for count in range(4)
        for more in itertools.combinations([OWN, *NAMED], count)
    ]
    if not passes(USER + 1, {group}, *rights):
        expected = ["it keeps the group out"]
    elif not all(passes(user, groups, *rights) for user, groups in members):
        expected = ["it may keep some members out"]
    else:
        expected = []

    arguments = [os.environ["PROGRAM"], "plan", "-g", str(group), "above/tree", "-"]
    result = subprocess.run(arguments, input="a", capture_output=True, text=True)
    found = [line.split(": ")[1].split(",")[0] for line in result.stdout.splitlines() if line.startswith("blocked")]
    assert (found, result.returncode) == (expected, len(expected)), (group, rights, result)


enter_open_folder()
os.umask(0o022)
os.makedirs("above/tree")
open("above/tree/a", "w").close()
try:
    set_rights({OWN: 1, NAMED[0]: 1}, {}, 1, 1)
except OSError as error:
    if error.errno != errno.EOPNOTSUPP:
        raise
    with open(os.environ["SKIP_FILE"], "w") as skip:
        skip.write("this disk has no ACLs")
    sys.exit(0)

for group, own, others in itertools.product([OWN, NAMED[0]], [0, 1], [0, 1]):
    check(group, {OWN: own}, {}, None, others)
    for first, second, user, mask in itertools.product(*[[None, 0, 1]] * 3, [0, 4, 5]):
        entries = {id: bits for id, bits in zip([OWN, *NAMED], [own, first, second]) if bits is not None}
        check(group, entries, {} if user is None else {USER: user}, mask, others)
