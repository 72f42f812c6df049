// Each account has one role, which is saved as its rank (`user.role`). An export that takes `Staff`
// in place of `User` is for editors and admins.

// The gap in the ranks is for roles that are added later, since a saved rank can't change its
// meaning.
pub table Role | rank: Int | label: Str {
  family       | 0         | "Family historian"
  volunteer    | 1         | "Volunteer"
  editor       | 2         | "Editor"
  admin        | 5         | "Admin"
}

pub fn with_rank(rank: Int) -> Role {
  claim result.is_editor() == (rank >= Role.editor.rank)
  claim (result is :volunteer) == (rank == Role.volunteer.rank)

  match rank {
    1 => :volunteer
    2..=4 => :editor
    else => if rank >= Role.admin.rank { :admin } else { :family }
  }
}

// An admin does an editor's work too.
pub fn Role.is_editor(self) -> Bool { self is :editor | :admin }

pub fn Role.may_appoint(self, role: Role) -> Bool {
  self is :admin or (self is :editor and not role.is_editor())
}
