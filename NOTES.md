# Notes

## Open questions
- **Should members lose what they can already use through another group?** Today they keep it, and
  it's reported as `kept`, with no effect on the exit code. That includes a paper of another group's
  that's taken off the list, whose group bit `apply` itself set, and a file that's saved in an open
  folder later. Clearing those bits would lock the council out of its own files. But if everyone is
  in the files' group, as with `users`, taking a paper off the list closes it to nobody.
- **Who is "the group"?** SPEC.md doesn't say what else a member may be. A member may also be in
  any other group, and may own files in the tree, so the program guards against all of those. The
  price is that a neighbor can lose its own group's bits, if people in that group could be new there.
- **May others read the papers too?** A paper that belongs to another group can only be opened by
  the bits for everyone. If that gives away more than was asked, it's refused unless the operator
  passes `--allow-others`.
- **What if only some requests can be met?** The others are met, and the rest are reported. A refused
  paper is closed like any neighbor, even if the group could read it before.
- **What about a file that's saved just as its folder opens?** Modes alone can't keep rule 1 for
  that instant. The program shuts the folder again and stops, even if the file came just afterward.
- **What about an unlisted file that a member owns, and can get to already?** It stays theirs to
  read and write, despite rule 5, since an owner can change any mode. It's reported as `kept`.
- **Should a member be able to hold up `apply`?** Anyone who can list the top folder can take its
  flock, and then no paper can be withdrawn until their process is ended. A lock file that only the
  operator can open would end that, but rule 7 allows no new file.
- **Should a run go on tightening after a step fails?** Today it stops at once, as at an immutable
  file, so papers that were taken off the list may stay readable. It exits with 3.

## Rules that must always hold
1. No unlisted file becomes reachable and readable by the group, even between two steps.
2. A folder is made listable only if all its names may be seen.
3. A file with hard links outside the tree is reported and left unchanged.
4. After a run, the group can read each listed paper, or else the report says why not.
5. After a run, someone who is in just the group can read no file in the tree but a shared paper,
   and can write none.
6. Nobody gains the right to write anything, apart from a listed paper's own owner.
7. Nothing changes but modes inside the tree, and a plan changes nothing.

## Other rules
- A name may be seen if it's listed, or is a folder on the way to a listed one. A folder is made
  listable when all of its names are shared, unless that would show them to people outside the group.
- Listing one name of a file lists the file. Its other names stay hidden.
- The group is left with just the right to read a paper, and to pass or list a folder. The owner's
  bits, and the set-ID and sticky bits, never change.
- A neighbor loses its bits for everyone, and so does a folder on the way that belongs to the group.
  What's behind a closed folder is left as it is.
- A `kept` line is for an unlisted file or a closed folder that's right beside the way, or for a
  closed top. There's none for owning it if the owner is root or the operator.
- A folder on the way that belongs to another group is opened for everyone to pass.
- A mode can't change if the file has outside links, is a mount point, or isn't the operator's to
  change, or if the change would clear its set-group-ID bit. If such a file is a loose neighbor, its
  folder is closed and the papers below are refused. If it's the top folder, that's an error.
- A paper whose mode can't change is still shared if that mode is right already.
- A paper that belongs to another group, and has several names in the tree, needs `--allow-others`.
- Papers are refused if the way to them would let someone get to an unlisted file or a folder that
  they own, since an owner can change any mode. A user whom the system doesn't know may be in any
  groups, since that's also its answer while a directory service is down.
- The owner of a folder on the way may be outside the group. Without `--allow-others` they gain
  nothing either. The one exception is that anyone may get to a shared paper that they own.
- A paper or a folder on the way that has an ACL is refused. A neighbor's ACL is shut off, by
  clearing its group's bits, if anyone new can get to it, or if it names the group, or a member who
  isn't in the file's own group.
- Symbolic links in the tree are never followed, and mounts in it are never entered.
- If a folder above the tree keeps the group out, the tree is still made ready. Such a folder is
  judged by its mode and its ACL, or by its mode alone if the operator can't open it.
- A tree that's deeper than the limit on open files is an error.
- An empty list closes the tree to the group. A list that has a NUL is split at NULs, as from
  `find -print0`. Otherwise empty lines, carriage returns at the ends of lines and a byte-order mark
  are ignored. A list that begins with the mark of UTF-16 or UTF-32 is an error.
- In the output, a backslash, a control character or a byte that isn't UTF-8 is written as `\xNN`.
- `apply` takes an flock on the top folder, and gives up at once if that's held.
- If anything in the tree is added, removed or given other rights during the tightening, `apply`
  stops before it opens anything.
- Before a step lets anyone into a folder, `apply` looks again at all that it leads to, and stops if
  any of that has changed. What's behind a closed folder doesn't count. It looks once more just after
  the step, and takes the step back if it finds a change, or can't finish that look or print the
  step. It prints the step only after that look.
