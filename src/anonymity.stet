// Proves that no query gives away who flagged a container. A claim in main.stet says that
// `flags.mine` is the only one that looks, and this shows that its answer is about the caller
// alone. Nothing calls this code.
import server/backend { User }
import ./flags
import ./state { State }

// A viewer gets the same answer whichever of two other people flagged a container.
pub fn hides_the_flagger(
  edit db: State,
  viewer: User,
  container_id: Str,
  one: User,
  other: User,
) -> ProofOnly<Bool> fails nothing {
  claim result

  if viewer.id == one.id or viewer.id == other.id { return proof_only(true) }
  db.set_flagger(one, container_id)
  before = outcome(() => flags.mine(viewer, db))
  db.set_flagger(other, container_id)
  after = outcome(() => flags.mine(viewer, db))
  proof_only(identical(before, after))
}

// A refusal could give the secret away too, so those are compared as well.
type Outcome<T, E> = replied(T) | refused(E)

fn outcome<T, E>(query: fn() -> T fails E) -> Outcome<T, E> {
  :replied(query() catch refusal { return :refused(refusal) })
}
