// Who may see and do what. Queries and mutations ask these functions, and don't test the user
// themselves.
import calls
import ./roles

// `deed` finishes the sentence "Only an analyst can …".
pub fn check_analyst(rank: Int, deed: Str) {
  if not roles.is_analyst(rank) { fail calls.forbidden("Only an analyst can {deed}.") }
}
