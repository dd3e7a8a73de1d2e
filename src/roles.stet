// Each account has one role, which is saved as its rank (`user.role`). An export that takes `Staff`
// in place of `User` refuses a bride.
import calls

pub table Role | label: Str {
  bride        | "Bride"
  fitter       | "Fitter"
  cutter       | "Cutter"
  admin        | "Admin"
}

// The gap is for roles that are added later, since a saved rank can't change its meaning.
pub table Role.rank(self) -> Int {
  :bride  => 0
  :fitter => 1
  :cutter => 2
  :admin  => 5
}

pub fn with_rank(rank: Int) -> Role {
  Role.all.filter(role => role.rank() <= rank).max_by(role => role.rank()) else :bride
}

pub fn is_staff(rank: Int) -> Bool { rank >= Role.fitter.rank() }

// A cutter outranks a fitter, but doesn't do a fitter's work. An admin does both.
pub fn can_measure(rank: Int) -> Bool { rank == Role.fitter.rank() or rank == Role.admin.rank() }
pub fn can_cut(rank: Int) -> Bool { rank == Role.cutter.rank() or rank == Role.admin.rank() }

pub fn check_at_least(rank: Int, least: Role) {
  if rank < least.rank() { fail calls.forbidden("You aren't allowed to do that.") }
}
