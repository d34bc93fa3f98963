# Notes

## Open questions
- **Who is "the group"?** SPEC.md doesn't say what else a member may be. A member may also be in
  any other group, and may own files in the tree, so the program guards against all of those.
- **May others read the papers too?** A paper that belongs to another group can only be opened by
  the bits for everyone. That gives away more than was asked, so it's refused unless the operator
  allows it.
- **What if only some requests can be met?** The others are met, and the rest are reported.

## Rules that must always hold
1. No unlisted file becomes reachable and readable by the group, even between two steps.
2. A folder is made listable only if all its names may be seen.
3. A file with hard links outside the tree is reported and left unchanged.
4. After a run, the group can read each listed paper, or else the report says why not.
5. After a run, the group can read nothing in the tree but listed papers.
6. Nobody gains the right to write anything, apart from a listed paper's own owner.
7. Nothing changes but modes inside the tree, and a plan changes nothing.
