# open-only

Sets modes so that a group can read exactly a chosen set of files in a private tree. It tightens
their neighbors before it opens the folders on the way, and reports what modes alone can't do.
It's for Linux, and is built by `stet release -o out/open-only`.

    open-only show  -g GROUP TREE         # what the group can read now
    open-only plan  -g GROUP TREE LIST    # the changes, without making them
    open-only apply -g GROUP TREE LIST    # make them

LIST has a path on each line, relative to TREE, and may be `-` for standard input. Run it as root, or
as the owner of the files. Read the plan first: **whatever isn't listed is closed to the group**, and
others may lose rights too. The output has each old mode, so keep it if you may want to go back.

**Read the `kept` lines too, above all when you take a paper off the list.** A member may keep what
they can already use as its owner, or through another group. To end that, use `chown`, or give the
file to GROUP with `chgrp`, and run `apply` again.

## An example

    mkdir -m 700 /tmp/council /tmp/council/minutes
    cd /tmp/council
    install -m 600 /dev/null minutes/march.txt
    install -m 644 /dev/null minutes/draft.txt
    echo minutes/march.txt | open-only apply -g "$(id -gn)" . -

prints

    tighten  0644 -> 0600 minutes/draft.txt
    open     0600 -> 0640 minutes/march.txt
    open     0700 -> 0710 minutes
    open     0700 -> 0750 .
    shared   minutes/march.txt

| A line that begins | Means |
|-|-|
| `tighten`, `open` | A step, in the order that they're taken |
| `shared` | Every member can read this paper, unless there's a `blocked` line |
| `refused` | This request can't be met, and why. The others still are |
| `linked` | This file has hard links outside the tree, and is left unchanged |
| `kept` | This isn't shared, but some members may still use it, or what's in it. The exit code ignores that |
| `blocked` | A folder above the tree keeps the group out, or may keep out some members |
| `readable`, `listable` | From `show`: someone who is in just this group can read or list it |
| `unsure` | From `show`: its mode may not tell what they can read there |

A paper that belongs to another group is refused if opening it would let in people outside GROUP.
Give it to the group with `chgrp`, or pass `--allow-others`.

It exits with 0 if every request is met, 1 if some aren't, 2 after an error that changed nothing, and
3 if it stopped partway. A run that was stopped in any way can be run again.

## What's proved, and what's tested

**The plan.** Every plan is checked before it's shown or applied, and the program panics if the check
fails. It's proved that a plan that passes has these properties, in the tree as it was scanned. They
go by mode bits, and are about people who aren't root and own nothing in the tree.

- Each paper that was found from the list is either shared or refused, and nothing else is shared.
- After any number of its steps, whatever groups someone is in, they can read no file that they
  couldn't before but a shared paper, and can list no new folder unless each name in it is a shared
  paper or on the way to one. They can write and run nothing new, and pass no new folder but those
  on the way. Without `--allow-others`, people outside the group can read nothing new at all.
- After the last step, someone in just the group can read only the shared papers, list only such
  folders and pass only those on the way. They can write or run nothing there. Every member who can
  get to the tree can read each shared paper.
- No step changes the owner's bits, or the set-ID and sticky bits. None changes a file that has more
  links than the scan found names for, or what it found to be a mount point or a symbolic link.
  None adds a right to what it found to have an ACL, or couldn't examine.

**The run.** These are proved too. They leave out `getent` and `id`, which are run to look up accounts.

- `plan` writes no file, and the only change that `apply` makes to a file is to set its mode.
- Each mode that's set is that of the checked plan's next step, or else takes back the latest step.
  No step follows one that failed or was taken back. If `apply` exits with 0 or 1, it took them all.
- A mode is only set on a file that was just seen to be the step's own, with the mode that the step
  starts from, and the owner, group and (unless it's a folder) count of links that the scan found.
- A right is only added if the latest ACL lookup found none. That it was for the same file is tested.
- The disk is synced between the last tightening and the first opening.
- No line is printed between a folder's opening and the look that follows, since printing can wait.

**Only tested:**

- Scanning the tree, reading the list, the report's text, and that the planner finds a plan that
  passes and doesn't refuse without need.
- The rules on owners, the other rules on ACLs, the `kept` lines, and the folders above the tree.
- Noticing what others change during a run, beyond the file that a step is for. Before and after a
  step that lets anyone into a folder, `apply` looks at all that it leads to. It's proved to go on
  only if the first look passes. Which steps need the looks, what a look notices, and shutting the
  folder again are tested.

Random trees with owners, hard links, ACLs and mount points are judged after each step by a separate
model of Linux's rule, and runs are killed, raced and cut off from power on a simulated disk. No test
reads a file as another user. A tree of a million files took about 30 seconds and 460 MB to apply.

## What it can't see

- **What changes in the last moment before a step.** Linux can't look and set a mode in one call. A
  file that's saved or loosened between the look and the opening of its folder is exposed until the
  second look finds it. The folder is then shut again, and the run exits with 3. If the run is
  killed in between, or the folder itself is moved or given another mode, it stays open until the
  next run. A link that's made between a file's last check and its change isn't noticed in time, and
  nor is a swap of what has to be changed by name, such as a socket. So it's best if nobody works in
  the tree during a run.
- **What changes afterward.** A new file in an opened folder is as loose as its author's umask, and
  in a listable one its name shows. Use umask 077 there, and run `apply` again after changes. A
  folder's default ACL overrides the umask, and isn't reported, so remove it with `setfacl -k`.
- **A file that's immutable or append-only** (`chattr`). If it needs a step, every run stops there
  with 3 until the flag is cleared, and the files after it aren't tightened.
- **Other ways in:** files and folders that are open already, a bind mount of part of the tree, and
  the rules of an NFSv4 or Samba server. A socket, pipe or device that's bind-mounted into the tree
  from the same disk isn't seen to be a mount point.
