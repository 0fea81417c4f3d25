// Proves that enrolling stores nothing of a token but its hash, so that no later reply has the
// token to give away. Nothing calls this code.
import sha256
import ./pupils
import ./state { State }
import ./values { Name }

// Two tokens could only leave different states, or be refused differently, by their hashes.
pub fn only_the_hash_is_stored(
  state: State,
  name: Name,
  town: Name,
  token: Text,
  other_token: Text,
) -> ProofOnly<Bool> fails nothing {
  claim result

  if sha256.sha256(token) != sha256.sha256(other_token) { return proof_only(true) }
  first = after_enrolling(state, name, town, token)
  second = after_enrolling(state, name, town, other_token)
  proof_only(identical(first, second))
}

fn after_enrolling(state: State, name: Name, town: Name, token: Str) -> State? {
  var draft = copy state
  pupils.enroll(edit draft, name, town, token) catch _ { return none }
  draft
}
