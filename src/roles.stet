// Each account has one role, which is saved as its rank (`user.role`). An export that takes `Staff`
// in place of `User` refuses anyone below a producer.

pub type Role = reporter | editor | producer | admin

// The gap is for roles that are added later, since a saved rank can't change its meaning.
pub table Role.rank(self) -> Int {
  :reporter => 0
  :editor   => 1
  :producer => 2
  :admin    => 5
}

pub fn with_rank(rank: Int) -> Role {
  Role.all.filter(role => role.rank() <= rank).max_by(role => role.rank()) else :reporter
}

// The kinds of work in the newsroom. A higher rank doesn't bring a lower one's duties with it.
pub type Duty = request_time | run_suite | plan_day | plan_breaks

pub table Role.has_duty(self, duty: Duty) -> Bool {
  :admin               | _             => true
  :reporter            | :request_time => true
  :editor              | :run_suite    => true
  :producer            | :plan_day     => true
  :editor or :producer | :plan_breaks  => true
  _                    | _             => false
}

// The mutations and the store's rules both go by these functions, so only this would notice a
// mistake in one.
pub proof fn duties_by_rank(rank: Int) {
  claim with_rank(rank).has_duty(:request_time) == (rank <= 0 or rank >= 5)
  claim with_rank(rank).has_duty(:run_suite) == (rank == 1 or rank >= 5)
  claim with_rank(rank).has_duty(:plan_day) == (rank >= 2)
  claim with_rank(rank).has_duty(:plan_breaks) == (rank >= 1)
}
