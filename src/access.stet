// Who may do what. Parents need no account, so everyone who signs in works for the district.
import server/verbs

// Each role can do all that the ones above it can. The ranks are saved with the accounts.
pub table Role | rank: Int {
  planner      | 1
  board        | 2
  admin        | 3
}

// A handler's first parameter says who may call it. `http.Staff` is a planner.
pub type Admin = verbs.HasRole<Text, 3>
