// Turns what the operator asked for into approved steps, for the tree as it is now.
import error
import io
import ./accounts
import ./leftovers { Leftover }
import ./papers { BadLine }
import ./planner { Request }
import ./restraints { Account, Restraint }
import ./safety { Approved }
import ./scan

pub data Job { group: Int, paths: List<Text>, allows_others: Bool, operator: Account }

pub data Proposal {
  restraints: List<Restraint?>,  // one for each inode
  bad_lines: List<BadLine>,
  approved: Approved,
  leftovers: List<Leftover>,
}

pub fn make(top_folder: io.Folder, job: Job) -> Proposal {
  // What's approved is for the tree that was scanned, and for what the operator asked.
  claim if succeeds {
    request = result.approved.request
    request.group == job.group
      and request.allows_others == job.allows_others
      and last scan.read_tree returned scanned
      and identical(scanned, result.approved.tree)
      and last papers.find(paths: job.paths) returned found
      and found.entries == request.papers
      and found.bad_lines == result.bad_lines
  }

  tree = scan.read_tree(top_folder)
  listed = papers.find(tree, job.paths)
  request = Request {
    group: job.group,
    papers: listed.entries,
    allows_others: job.allows_others,
    user_groups: accounts.groups_of_users(tree),
  }

  restrained = restraints.find(tree, job.operator)
  plan = planner.plan(tree, request, restrained) catch e {
    fail error.other("the top folder would have to change, but {e.restraint.message}")
  }

  approved = safety.approve(tree, request, plan) else panic("the plan breaks a rule")
  left = leftovers.find(approved, job.operator.user)
  Proposal { restraints: restrained, bad_lines: listed.bad_lines, approved, leftovers: left }
}

pub fn Proposal.meets_every_request(self) -> Bool {
  @bad_lines.is_empty() and @approved.plan.outcomes.all(outcome => outcome.obstacle is none)
}
