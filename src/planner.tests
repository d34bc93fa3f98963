import ./restraints { Account }
import ./sketches { council, position, sketch, staff }

fn request_for(tree: Tree, papers: Str) -> Request {
  Request { group: staff, papers: papers.words().map(path => position(tree, path)) }
}

// Returns each mode that would change, and each refusal.
fn summary(tree: Tree, request: Request, operator: Account = Account { user: 0 }) -> Text {
  planned = plan(tree, request, restraints.find(tree, operator))
  var parts = List<Text>()
  for at, entry in tree.entries {
    mode = planned.modes[entry.inode]
    if mode != tree.inode_at(at).mode { parts.push("{tree.path(at)} {mode.octal()}") }
  }

  for outcome in planned.outcomes {
    obstacle = outcome.obstacle else continue
    parts.push("{tree.path(outcome.paper)} refused at {tree.path(obstacle.at)}: {obstacle.cause}")
  }

  parts.join(", ")
}

fn changes(text: Str, papers: Str) -> Text {
  tree = sketch(text)
  summary(tree, request_for(tree, papers))
}

test "the way to a paper is opened, and its neighbors are closed" {
  tree = """
    ./ 2700 staff
    cases/ 2755 staff
    cases/loose 0644 staff
    link 0777 staff symlink
    minutes/ 0700 staff
    minutes/draft 0666 staff
    minutes/march 0600 staff
    pipe 0622 council special
    """
  expect changes(tree, "minutes/march")
    == ". 2710, cases 2700, minutes 0710, minutes/draft 0600, minutes/march 0640, pipe 0600"
}

test "a folder is listable only if each name in it is a paper or on the way to one" {
  tree = "./ 0700 staff\nd/ 0700 staff\nd/a 0640 staff\nd/b 0600 staff"
  expect changes(tree, "d/a d/b") == ". 0750, d 0750, d/b 0640"
  expect changes(tree, "d/a") == ". 0750, d 0710"
  expect changes("{tree}\nempty/ 0700 staff", "d/a") == ". 0710, d 0710"
  expect changes("{tree}\nlink 0777 staff symlink", "d/a") == ". 0710, d 0710"
}

test "what the group could read before is closed if it isn't listed" {
  tree = "./ 0755 staff\na 0644 staff\nb 0644 staff\nc 0664 council"
  expect changes(tree, "a") == ". 0710, b 0600, c 0660"
  expect changes(tree, "") == ". 0700"
}

test "the group is left with no right to write, or to run a paper" {
  expect changes("./ 0700 staff\nd/ 0777 staff\nd/a 4777 staff", "d/a")
    == ". 0750, d 0750, d/a 4744"
}

test "the council keeps its own files when its folders are opened" {
  tree = "./ 0770 council\na 0644 staff\nours 0664 council\npay 0660 finance"
  expect changes(tree, "a") == ". 0771, a 0640, ours 0660, pay 0600"
}

test "a member who is also in a folder's own group isn't locked out" {
  expect changes("./ 0700 council\na 0640 staff\nb 0640 council", "a") == ". 0711, b 0600"
}

test "another group's paper is refused if outsiders would come to read it" {
  tree = sketch("./ 0770 council\na 0660 council")
  request = request_for(tree, "a")
  expect summary(tree, request) == "a refused at a: other_group"
  expect summary(tree, Request { ..request, allows_others: true }) == ". 0775, a 0664"
}

test "another group's paper is shared if only members get to it, or if everyone did already" {
  expect changes("./ 0700 staff\na 0600 council", "a") == ". 0750, a 0644"
  expect changes("./ 0755 staff\na 0640 council", "a") == ". 0750, a 0644"
  expect changes("./ 0755 council\na 0644 council", "a") == ""
}

test "a paper's other name is neither closed nor shown" {
  tree = "./ 0700 staff\na 0600 staff links=2\nalias = a"
  expect changes(tree, "a") == ". 0710, a 0640, alias 0640"
}

test "an unlisted file is closed under each of its names" {
  tree = "./ 0700 staff\nshut/ 0700 staff\nshut/x 0640 staff links=2\nalias = shut/x\na 0640 staff"
  expect changes(tree, "a") == ". 0710, shut/x 0600, alias 0600"
}

test "a paper with a link outside the tree is shared only if its mode can stay" {
  expect changes("./ 0700 staff\na 0600 staff links=2", "a")
    == "a refused at a: cannot_share(outside_links)"
  expect changes("./ 0700 staff\na 0664 staff links=2", "a")
    == "a refused at a: cannot_share(outside_links)"
  expect changes("./ 0700 staff\na 0644 staff links=2", "a") == ". 0750"
}

test "another group's paper stays shared when a backup links to it" {
  expect changes("./ 0750 staff\na 0644 council links=2\nb 0640 staff", "a b") == ""
}

test "a loose neighbor with a link outside the tree keeps its folder closed" {
  tree = """
    ./ 0700 staff
    a 0600 staff
    d/ 0750 staff
    d/b 0600 staff
    d/loose 0640 staff links=3
    d/again = d/loose
    d/e/ 0700 staff
    d/e/c 0600 staff
    """
  refusal = "refused at d/loose: cannot_close(outside_links)"
  expect changes(tree, "a d/b d/e/c") == ". 0710, a 0640, d 0700, d/b {refusal}, d/e/c {refusal}"
}

test "a neighbor with a link outside the tree is no obstacle if it's tight or behind a folder" {
  tree = "./ 0700 staff\na 0640 staff\nb 0600 staff links=2\nd/ 0755 staff\nd/c 0644 staff links=2"
  expect changes(tree, "a") == ". 0710, d 0700"
}

test "a refused paper isn't left readable by another name" {
  tree = """
    ./ 0700 staff
    a 0640 staff
    d/ 0700 staff
    d/loose 0640 staff links=2
    d/paper 0640 staff links=3
    alias = d/paper
    """
  expect changes(tree, "a d/paper")
    == "a refused at alias: cannot_close(outside_links), d/paper refused at d/loose: cannot_close(outside_links)"
}

test "an operator who isn't root plans around what they can't change" {
  tree = sketch("""
    ./ 0770 council owner=7
    a 0600 staff owner=8
    ours/ 0711 staff owner=7
    ours/b 0600 staff owner=7
    theirs/ 0771 council owner=8
    theirs/c 0600 staff owner=7
    """)
  operator = Account { user: 7, groups: [council] }
  owners: Map<Int, List<Int>> = Map.of_pairs([(7, [council]), (8, [council])])
  expect summary(tree, Request { ..request_for(tree, "a theirs/c"), user_groups: owners }, operator)
    == ". 0771, ours 0700, theirs/c 0640, a refused at a: cannot_share(not_ours)"
  expect summary(tree, Request { ..request_for(tree, "ours/b"), user_groups: owners }, operator)
    == "ours/b refused at theirs: cannot_close(not_ours)"
}

test "a set-group-ID bit isn't lost" {
  tree = sketch("./ 2700 staff owner=7\na 0640 staff owner=7")
  request = request_for(tree, "a")
  expect summary(tree, request, Account { user: 7 }) == "a refused at .: cannot_share(setgid)"
  expect summary(tree, request, Account { user: 7, groups: [staff] }) == ". 2750"
}

test "there's no plan if the top folder is open and can't be changed" {
  tree = sketch("./ 0750 staff owner=8\na 0640 staff owner=7\nb 0640 staff owner=7")
  expect summary(tree, request_for(tree, "a"), Account { user: 7 }) fails CannotCloseTop {
    restraint: :not_ours,
  }
}

test "nothing with an ACL is shared, since its group's bits stand for everyone that it names" {
  expect changes("./ 0700 staff\na 0600 staff acl=finance", "a") == "a refused at a: has_acl"
  expect changes("./ 0700 staff\na 0600 staff unexamined", "a") == "a refused at a: unexamined"
  expect changes("./ 0770 council acl=finance\na 0640 staff", "a") == "a refused at .: has_acl"
}

test "a neighbor's ACL is shut off only if it could let in the group or a newcomer" {
  neighbors = """
    a 0640 staff
    b 0660 council acl=finance
    c 0660 council acl=staff
    d 0660 council unexamined
    """
  expect changes("./ 0771 council\n{neighbors}", "a") == "c 0600, d 0600"
  expect changes("./ 0770 council\n{neighbors}", "a") == ". 0771, b 0600, c 0600, d 0600"
}

test "a folder stays closed if it would let someone get to an unlisted file of their own" {
  tree = sketch("./ 0770 council\na 0640 staff\nold 0000 council owner=7")
  request = request_for(tree, "a")
  refused = "a refused at old: owner_let_in"
  expect summary(tree, Request { ..request, user_groups: Map.of_pairs([(7, [staff])]) }) == refused
  expect summary(tree, request) == refused
  expect summary(tree, Request { ..request, user_groups: Map.of_pairs([(7, [staff, council])]) })
    == ". 0771"
}

test "an owner who is still kept out, or who only gets to a paper, is no obstacle" {
  tree = sketch("./ 0700 staff\na 0640 staff owner=8\nold 0600 staff owner=7")
  request = Request { ..request_for(tree, "a"), user_groups: Map.of_pairs([(7, [council])]) }
  expect summary(tree, request) == ". 0710"
}

test "a folder on the way is an obstacle if its owner is new to it" {
  inside = "d/ 0700 staff owner=7\nd/a 0640 staff\nd/b 0600 staff"
  expect changes("./ 0700 staff\n{inside}", "d/a") == "d/a refused at d: owner_let_in"
  expect changes("./ 0700 staff owner=7\n{inside}", "d/a") == ". 0750, d 0710"
}

test "the group's folder doesn't keep out its own owner, who may be no member" {
  outsider: Map<Int, List<Int>> = Map.of_pairs([(7, [council])])
  (inside, paper, expected) = each(
    ("a 0600 council", "a", "a refused at a: other_group"),
    ("a 0640 council", "a", ". 0750, a 0644"),
    ("a 0600 council owner=7", "a", ". 0750, a 0644"),
    ("d/ 0700 finance\nd/a 0644 staff", "d/a", ". 0750, d 0711, d/a 0640"),
    ("d/ 0700 staff\nd/a 0600 council", "d/a", ". 0750, d 0750, d/a 0644"),
  )
  tree = sketch("./ 0700 staff owner=7\n{inside}")
  expect summary(tree, Request { ..request_for(tree, paper), user_groups: outsider }) == expected
}

test "a neighbor's ACL is shut off if it names a member who isn't in the file's own group" {
  tree = sketch("./ 0771 council\na 0640 staff\nb 0660 council acl_user=7")
  request = request_for(tree, "a")
  expect summary(tree, request) == "b 0600"
  expect summary(tree, Request { ..request, user_groups: Map.of_pairs([(7, [staff])]) }) == "b 0600"
  expect summary(tree, Request { ..request, user_groups: Map.of_pairs([(7, [staff, council])]) })
    == ""
  expect summary(tree, Request { ..request, user_groups: Map.of_pairs([(7, [7])]) }) == ""
}
