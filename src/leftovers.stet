// What a plan closes to the group, but some members can still use in another capacity.
import ./access
import ./modes { no_rights }
import ./restraints { root_user }
import ./safety { Approved }

pub type Capacity =
  | owner
  | own_group  // They're also in the group that it belongs to.
  | acl

// If it's a folder, it stands for all that's in it.
pub data Leftover { at: Size, capacity: Capacity }

// What belongs to `operator`, the user who's running this, isn't news to them.
pub fn find(approved: Approved, operator: Int) -> List<Leftover> {
  tree = approved.tree
  request = approved.request
  var found = List<Leftover>()
  for at, is_reached in access.reached_by(tree, approved.plan.modes, request.group) {
    inode = tree.inode_at(at)
    mode = approved.plan.modes[tree.entries[at].inode]
    is_closed = mode.rights_of(inode.group == request.group) == no_rights
    if not is_reached or not is_closed or inode.kind is :symlink { continue }

    if mode.group != no_rights {
      found.push(Leftover { at, capacity: if inode.acl is none { :own_group } else { :acl } })
    }

    may_be_member = request.user_groups.get(inode.owner)?.has(request.group) else true
    if may_be_member and inode.owner != root_user and inode.owner != operator {
      found.push(Leftover { at, capacity: :owner })
    }
  }

  found
}
