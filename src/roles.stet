// Each account has one role, which is saved as its rank. An export that takes `Staff` in place of
// `User` is only for leads.

pub table Role | label: Str | summary: Str {
  observer     | "Observer" | "reads the record"
  engineer     | "Engineer" | "records swaps and runs tests"
  lead         | "Lead"     | "also sets up the lab and its people"
}

// The gap is for later roles, since a saved rank can't change its meaning.
pub table Role.rank(self) -> Int {
  :observer => 0
  :engineer => 1
  :lead     => 5
}

pub fn with_rank(rank: Int) -> Role {
  Role.all.filter(role => role.rank() <= rank).max_by(role => role.rank()) else :observer
}
