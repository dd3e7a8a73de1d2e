// Each account has one role, which is saved as its rank (`user.role`). An export that takes `Staff`
// in place of `User` refuses a bride.
import calls

pub table Role | label: Str {
  bride        | "Bride"
  fitter       | "Fitter"
  cutter       | "Cutter"
  admin        | "Admin"
}

// The gap is for roles that are added later, since a saved rank can't change its meaning.
pub table Role.rank(self) -> Int {
  :bride  => 0
  :fitter => 1
  :cutter => 2
  :admin  => 5
}

// Saved accounts have these ranks, and whoever joins by herself gets 0.
claim Role.bride.rank() == 0 and Role.fitter.rank() == 1
claim Role.cutter.rank() == 2 and Role.admin.rank() == 5

pub fn with_rank(rank: Int) -> Role {
  claim every role: Role {
    if role.rank() == rank { result == role }
  }

  Role.all.filter(role => role.rank() <= rank).max_by(role => role.rank()) else :bride
}

pub fn is_staff(rank: Int) -> Bool {
  claim every role: Role {
    if role.rank() == rank { result == (role is not :bride) }
  }

  rank >= Role.fitter.rank()
}

// A cutter outranks a fitter, but doesn't do a fitter's work. An admin does both.
pub fn can_measure(rank: Int) -> Bool {
  claim result == (rank is 1 | 5)

  // Whatever their ranks, and whichever roles are added, no other role measures.
  claim every role: Role {
    if role.rank() == rank { result == (role is :fitter | :admin) }
  }

  rank == Role.fitter.rank() or rank == Role.admin.rank()
}

pub fn can_cut(rank: Int) -> Bool {
  claim result == (rank is 2 | 5)
  claim every role: Role {
    if role.rank() == rank { result == (role is :cutter | :admin) }
  }

  rank == Role.cutter.rank() or rank == Role.admin.rank()
}

pub fn check_at_least(rank: Int, least: Role) {
  claim succeeds == (rank >= least.rank())

  if rank < least.rank() { fail calls.forbidden("You aren't allowed to do that.") }
}
