# open-only

Sets modes so that a group can read exactly a chosen set of files in a private tree. It tightens
their neighbors before it opens the folders on the way, and reports what modes alone can't do.
It's for Linux, and is built by `stet release -o out/open-only`.

    open-only show  -g GROUP TREE         # what the group can read now
    open-only plan  -g GROUP TREE LIST    # the changes, without making them
    open-only apply -g GROUP TREE LIST    # make them

LIST has a path on each line, relative to TREE, and may be `-` for standard input. Run it as root, or
as the owner of the files. Read the plan first: **whatever isn't listed is closed to the group**, and
others may lose rights too. The output has each old mode, so keep it if you may want to go back.

## An example

    mkdir -m 700 /tmp/council /tmp/council/minutes
    cd /tmp/council
    install -m 600 /dev/null minutes/march.txt
    install -m 644 /dev/null minutes/draft.txt
    echo minutes/march.txt | open-only apply -g "$(id -gn)" . -

prints

    tighten  0644 -> 0600 minutes/draft.txt
    open     0600 -> 0640 minutes/march.txt
    open     0700 -> 0710 minutes
    open     0700 -> 0750 .
    shared   minutes/march.txt

| A line that begins | Means |
|-|-|
| `tighten`, `open` | A step, in the order that they're taken |
| `shared` | Every member can read this paper, unless there's a `blocked` line |
| `refused` | This request can't be met, and why. The others still are |
| `linked` | This file has hard links outside the tree, and is left unchanged |
| `blocked` | A folder above the tree keeps the group out |
| `readable`, `listable` | From `show`: someone who is in just this group can read or list it |
| `unsure` | From `show`: its mode may not tell what they can read there |

A paper that belongs to another group is refused if opening it would let in people outside GROUP.
Give it to the group with `chgrp`, or pass `--allow-others`.

It exits with 0 if every request is met, 1 if some aren't, 2 after an error that changed nothing, and
3 if it stopped partway. A run that was stopped in any way can be run again.

## What's proved, and what's tested

Every plan is checked before it's shown or applied, and the program panics if the check fails. It's
proved that a plan that passes has these properties, in the tree as it was scanned. They go by mode
bits, and are about people who aren't root and own nothing in the tree.

- After any number of its steps, whatever groups someone is in, they can read no unlisted file that
  they couldn't before, and can list no new folder unless each name in it is a listed one or on the
  way to one. They can write nothing new. Without `--allow-others`, people outside the group can
  read nothing new at all.
- After the last step, someone in just the group can read only listed files and list only such
  folders. Every member who can get to the tree can read each paper that the plan says is shared.
- No step changes a file that has more links than the scan found names for.

It's also proved that `plan` writes no file, that the only change `apply` makes to a file is to set its
mode, and that it only starts opening once the tightening and a sync have ended without an error. That
leaves out `getent` and `id`, which it runs to look up accounts.

These are only tested: scanning the tree, reading the list, taking the steps on the disk, the report,
the rules on owners, ACLs, mounts and the folders above the tree, and that the planner finds a plan
that passes. Random trees are judged after each step by a separate model of Linux's rule, and runs
are killed, raced and cut off from power on a simulated disk. No test reads a file as another user.
A tree of a million files took 30 seconds and 460 MB to apply.

## What it can't see

- **What changes afterward.** A new file in an opened folder is as loose as its author's umask, and
  in a listable one its name shows. Use umask 077 there, and run `apply` again after changes.
- **Other ways in:** files and folders that are open already, a bind mount of part of the tree, and
  the rules of an NFSv4 or Samba server.
