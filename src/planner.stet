// Chooses a mode for each inode. A paper is shared, along with the folders on the way to it, and
// everything else in those folders is closed. What's behind a closed folder is left as it is.
import ./arrivals { Arrivals }
import ./modes { Mode, Rights, no_rights }
import ./restraints { Restraint, root_user }
import ./trees { Inode, Tree, top }

pub data Request {
  group: Int,
  papers: List<Size>,           // the listed entries
  allows_others: Bool = false,  // whether people outside the group may come to read the papers
  // the groups of each owner, and of each user whom an ACL names, if the system knows them
  user_groups: Map<Int, List<Int>> = Map(),
}

pub type Cause =
  | other_group  // Only the bits for everyone could open the paper.
  | has_acl  // It's the paper or on the way to it, and its mode doesn't say who may use it.
  | unexamined  // The paper may have an ACL.
  | cannot_share(Restraint)  // It's the paper or on the way to it, and needs another mode.
  | cannot_close(Restraint)  // It would be exposed by opening the folder that it's in.
  | owner_let_in  // Its owner would newly get to it, and an owner can change any mode.

// The entry that keeps a paper from being shared. It may be the paper itself.
pub data Obstacle { at: Size, cause: Cause }

// A paper with no obstacle can be read under the plan.
pub data Outcome { paper: Size, obstacle: Obstacle? }

pub fn shared_papers(outcomes: [Outcome]) -> List<Size> {
  outcomes.filter(outcome => outcome.obstacle is none).map(outcome => outcome.paper)
}

// `modes` has one for each inode, and `outcomes` one for each listed paper.
pub data Plan { modes: List<Mode>, outcomes: List<Outcome> }

// The top folder is open to the group, and can neither stay so nor be closed.
pub data CannotCloseTop { restraint: Restraint }

// `restraints` has one for each inode.
pub fn plan(tree: Tree, request: Request, restraints: [Restraint?]) -> Plan {
  var planner = Planner {
    tree,
    request,
    restraints,
    arrivals: arrivals_if_opened(tree, request.group),
  }

  for at in 0..tree.entries.size {
    if planner.could_show_outside_owner(at) { planner.arrivals[at].only_members = false }
  }

  (verdicts, obstacles) = planner.settle()
  if verdicts[top] is not :share(_) and planner.closing_restraint(top) is some(restraint) {
    fail CannotCloseTop { restraint }
  }

  outcomes = request.papers.map(paper => Outcome { paper, obstacle: obstacles.get(paper) })
  Plan { modes: planner.choose_modes(verdicts, outcomes), outcomes }
}

type Planner {
  tree: read Tree,
  request: read Request,
  restraints: [Restraint?],
  arrivals: List<Arrivals>,
}

const to_read = Rights { can_read: true }
const to_pass = Rights { can_execute: true }
const to_list = Rights { can_read: true, can_execute: true }

// Returns who would arrive at each entry if every folder above it were opened. An entry's mode only
// matters in that case, so this doesn't depend on which papers are shared in the end.
fn arrivals_if_opened(tree: Tree, group: Int) -> List<Arrivals> {
  var found: List<Arrivals> = [Arrivals { group }]
  for entry in tree.entries[1..] {
    folder = tree.inode_at(entry.parent)
    outer = found[entry.parent]
    found.push(outer.inside(folder, shared_mode(folder, folder.mode, outer, to_pass)))
  }

  found
}

// Returns `mode` changed to give every member these rights, and no newcomer any others.
fn shared_mode(inode: Inode, mode: Mode, here: Arrivals, rights: Rights) -> Mode {
  if inode.group == here.group {
    // The group's own folder lets nobody else through, so what's below it stays in the group.
    shuts_out_others = inode.kind is :folder or here.exposes_other_bits(inode)
    others = if shuts_out_others { no_rights } else { mode.others.intersection(rights) }
    return Mode { ..mode, group: rights, others }
  }

  // A member who is also in the inode's own group is judged by that group's bits.
  group = if here.exposes_group_bits(inode) { rights } else { mode.group.union(rights) }
  Mode { ..mode, group, others: rights }
}

// Returns `mode` changed to give nothing to members or newcomers. Another group keeps its bits if
// none of its people is new here.
fn Planner.closed_mode(self, inode: Inode, mode: Mode, here: Arrivals) -> Mode {
  if inode.kind is :symlink { return mode }  // Linux ignores its mode.

  is_exposed =
    inode.group == here.group or here.exposes_group_bits(inode) or @exposes_acl(inode, here)
  Mode { ..mode, group: if is_exposed { no_rights } else { mode.group }, others: no_rights }
}

// Whether an ACL could give rights to the group, a member or a newcomer. Clearing the group's bits
// ends those.
fn Planner.exposes_acl(self, inode: Inode, here: Arrivals) -> Bool {
  if not inode.is_examined { return true }
  acl = inode.acl else return false
  if here.newcomers != :nobody or acl.named_groups.has(here.group) { return true }

  // A member who is in the inode's own group too may keep what they had, like the rest of that
  // group.
  acl.named_users.any(user => {
    user != root_user and @could_be(user, person => {
      @is_in(person, here.group) and not @is_in(person, inode.group)
    })
  })
}

// What could be done with an entry, supposing that the folders above it can be opened.
type Verdict = share(Rights) | unwanted | refuse(Obstacle)

// What the verdicts on a folder's entries add up to.
data Contents { has_shared: Bool = false, has_hidden: Bool = false, obstacle: Obstacle? = none }

// Returns the final verdicts, and the obstacle to each refused paper. Once a paper is refused, its
// other names have to be closed, which may keep more folders shut. So this judges the papers that
// are left again, until none is refused.
fn Planner.settle(self) -> (List<Verdict>, Map<Size, Obstacle>) {
  var obstacles = Map<Size, Obstacle>()
  loop {
    papers = @request.papers.filter(paper => not obstacles.has(paper))
    verdicts = @verdicts(papers)
    refused_before = obstacles.size
    for paper in papers {
      if obstacle_to(@tree, verdicts, paper) is some(obstacle) { obstacles[paper] = obstacle }
    }

    if obstacles.size == refused_before { return (verdicts, obstacles) }
  }
}

// Judges each entry after all that's inside it.
fn Planner.verdicts(self, papers: [Size]) -> List<Verdict> {
  count = @tree.entries.size
  var verdicts = List.filled(count, Verdict.unwanted), contents = List.filled(count, Contents {})
  var is_paper = List.filled(@tree.inodes.size, false)
  for paper in papers {
    verdicts[paper] = @paper_verdict(paper)
    if verdicts[paper] is :share(_) { is_paper[@tree.entries[paper].inode] = true }
  }

  for at, entry in reverse @tree.entries {
    if contents[at].has_shared { verdicts[at] = @folder_verdict(at, contents[at]) }
    if at == top { break }

    edit siblings = contents[entry.parent]
    if not is_paper[entry.inode] and @lets_owner_in(at) {
      siblings.obstacle = Obstacle { at, cause: :owner_let_in }
    }

    if verdicts[at] is :share(_) {
      siblings.has_shared = true
      continue
    }

    siblings.has_hidden = true
    if @neighbor_obstacle(at, is_paper[entry.inode]) is some(found) { siblings.obstacle = found }
  }

  verdicts
}

fn Planner.paper_verdict(self, at: Size) -> Verdict {
  if not @tree.inode_at(at).is_examined { return :refuse(Obstacle { at, cause: :unexamined }) }
  if @tree.inode_at(at).acl is not none { return :refuse(Obstacle { at, cause: :has_acl }) }
  if not @stays_in_group(at, to_read) { return :refuse(Obstacle { at, cause: :other_group }) }
  @sharing_verdict(at, to_read)
}

fn Planner.folder_verdict(self, at: Size, contents: Contents) -> Verdict {
  if @tree.inode_at(at).acl is not none { return :refuse(Obstacle { at, cause: :has_acl }) }
  if contents.obstacle is some(obstacle) { return :refuse(obstacle) }
  may_list = not contents.has_hidden and @stays_in_group(at, to_list)
  if may_list and @sharing_restraint(at, to_list) is none { return :share(to_list) }
  @sharing_verdict(at, to_pass)
}

fn Planner.sharing_verdict(self, at: Size, rights: Rights) -> Verdict {
  restraint = @sharing_restraint(at, rights) else return :share(rights)
  :refuse(Obstacle { at, cause: :cannot_share(restraint) })
}

// Returns why an entry that isn't shared keeps its folder from being opened. It may be another
// name for a paper, and then it needn't be closed.
fn Planner.neighbor_obstacle(self, at: Size, is_paper: Bool) -> Obstacle? {
  restraint = if is_paper { @sharing_restraint(at, to_read) } else { @closing_restraint(at) }
  Obstacle { at, cause: :cannot_close(try restraint) }
}

// Whether opening the folders above the entry would let its owner get to it for the first time.
fn Planner.lets_owner_in(self, at: Size) -> Bool {
  inode = @tree.inode_at(at)
  if inode.owner == root_user or inode.kind is :symlink { return false }
  @could_be(inode.owner, person => @passage(inode.owner, person, at) is :let_in)
}

// The group's own folder keeps out everyone else, except its owner. Returns whether that's someone
// outside the group who would come to read this entry, if it were open to all who get to it.
fn Planner.could_show_outside_owner(self, at: Size) -> Bool {
  if not @arrivals[at].only_members { return false }
  var gate = @tree.entries[at].parent
  while @tree.inode_at(gate).group != @request.group { gate = @tree.entries[gate].parent }

  user = @tree.inode_at(gate).owner
  inode = @tree.inode_at(at)
  if user == root_user or user == inode.owner { return false }

  @could_be(user, person => {
    if @is_in(person, @request.group) { return false }
    match @passage(user, person, at) {
      :kept_out => false
      :let_in => true
      :as_before => not inode.mode.rights_of(@is_in(person, inode.group)).can_read
    }
  })
}

// The groups that a user is in, or a guess at them.
type Membership = known([Int]) | guessed(is_member: Bool, is_in_other_groups: Bool)

// Whether the test holds for the user. A lookup also fails while a directory service is down, so
// an unknown user may be in any groups. Each mode has only two classes, so four guesses are enough.
fn Planner.could_be(self, user: Int, test: fn(Membership) -> Bool) -> Bool {
  if @request.user_groups.get(user) is some(groups) { return test(:known(groups)) }
  [true, false].any(
    is_member => test(:guessed(is_member, true)) or test(:guessed(is_member, false))
  )
}

fn Planner.is_in(self, person: Membership, group: Int) -> Bool {
  match person {
    :known(groups) => groups.has(group)
    :guessed(is_member, is_in_other_groups) => if group == @request.group {
      is_member
    } else {
      is_in_other_groups
    }
  }
}

type Passage = kept_out | let_in | as_before

// Returns whether the user would get to the entry if the folders above it were opened.
fn Planner.passage(self, user: Int, person: Membership, at: Size) -> Passage {
  var here = at, was_kept_out = false
  while here != top {
    here = @tree.entries[here].parent
    folder = @tree.inode_at(here)
    if folder.owner == user { continue }

    opened = shared_mode(folder, folder.mode, @arrivals[here], to_pass)
    is_in_group = @is_in(person, folder.group)
    if not opened.rights_of(is_in_group).can_execute { return :kept_out }
    if not folder.mode.rights_of(is_in_group).can_execute { was_kept_out = true }
  }

  if was_kept_out { :let_in } else { :as_before }
}

// A restraint is only in the way if the inode needs another mode.
fn Planner.sharing_restraint(self, at: Size, rights: Rights) -> Restraint? {
  inode = @tree.inode_at(at)
  if shared_mode(inode, inode.mode, @arrivals[at], rights) == inode.mode { return none }
  @restraints[@tree.entries[at].inode]
}

fn Planner.closing_restraint(self, at: Size) -> Restraint? {
  inode = @tree.inode_at(at)
  if @closed_mode(inode, inode.mode, @arrivals[at]) == inode.mode { return none }
  @restraints[@tree.entries[at].inode]
}

// Whether the group can be given these rights without giving them to anyone new outside it.
fn Planner.stays_in_group(self, at: Size, rights: Rights) -> Bool {
  inode = @tree.inode_at(at)
  here = @arrivals[at]
  if inode.group == @request.group or @request.allows_others { return true }

  // Others may get to another name. A link outside the tree is no risk, as the mode then stays.
  if not @tree.other_names_of(@tree.entries[at].inode).is_empty() { return false }

  is_open_already = shared_mode(inode, inode.mode, here, rights).is_within(inode.mode)
  here.only_members or (here.newcomers == :nobody and is_open_already)
}

// Returns the obstacle that's nearest to the paper.
fn obstacle_to(tree: Tree, verdicts: [Verdict], paper: Size) -> Obstacle? {
  var at = paper
  loop {
    if verdicts[at] is :refuse(obstacle) { return obstacle }
    if at == top { return none }
    at = tree.entries[at].parent
  }
}

fn Planner.choose_modes(self, verdicts: [Verdict], outcomes: [Outcome]) -> List<Mode> {
  var is_granted = List.filled(@tree.inodes.size, false)
  for outcome in outcomes {
    if outcome.obstacle is none { is_granted[@tree.entries[outcome.paper].inode] = true }
  }

  // An inode's mode has to suit each of its names that's in an open folder.
  var chosen = @tree.modes(), is_open = List.filled(@tree.entries.size, false)
  for at, entry in @tree.entries {
    if at != top and not is_open[entry.parent] { continue }
    inode = @tree.inode_at(at)
    edit mode = chosen[entry.inode]
    if inode.kind is :folder and verdicts[at] is :share(rights) {
      is_open[at] = true
      mode = shared_mode(inode, mode, @arrivals[at], rights)
    } else if is_granted[entry.inode] {
      mode = shared_mode(inode, mode, @arrivals[at], to_read)
    } else {
      mode = @closed_mode(inode, mode, @arrivals[at])
    }
  }

  chosen
}
