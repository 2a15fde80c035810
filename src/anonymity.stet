// Proves that no reply gives away who flagged a container, or who reported one, since a reporter is
// saved as its flagger. Each proof makes the same call in two worlds that differ only in that, and
// compares what comes of it. The exports that aren't here have nothing to do with containers, and a
// claim in main.stet says that they never ask. Nothing calls this code.
import calls { Edit, Seen }
import server/backend { Now, Tx, User }
import ../share/labels { Label }
import ./answers
import ./cards { Item }
import ./cleanouts
import ./containers
import ./flags
import ./offers
import ./reports
import ./state { State }

// A viewer gets the same answer whichever of two other people flagged a container.
pub fn hides_the_flagger(
  edit db: State,
  viewer: User,
  container_id: Str,
  one: User,
  other: User,
) -> ProofOnly<Bool> fails nothing {
  claim result

  if viewer.id == one.id or viewer.id == other.id { return proof_only(true) }
  db.set_flagger(one, container_id)
  before = outcome(() => (flags.mine(viewer, db), reports.mine(viewer, db)))
  db.set_flagger(other, container_id)
  after = outcome(() => (flags.mine(viewer, db), reports.mine(viewer, db)))
  proof_only(identical(before, after))
}

// Nor does it show in the fridge, in an owner's history, on a cleaner's lists or in a question.
pub fn screens_hide_the_flagger(
  edit db: State,
  viewer: User,
  now: Now,
  container_id: Str,
  one: User,
  other: User,
) -> ProofOnly<Bool> fails nothing {
  claim result

  db.set_flagger(one, container_id)
  before = outcome(
    () => (
      containers.in_fridge(viewer, db, now),
      containers.my_gone(viewer, db, now),
      cleanouts.lists(viewer, db, now),
      answers.questions(viewer, db),
    )
  )
  db.set_flagger(other, container_id)
  after = outcome(
    () => (
      containers.in_fridge(viewer, db, now),
      containers.my_gone(viewer, db, now),
      cleanouts.lists(viewer, db, now),
      answers.questions(viewer, db),
    )
  )
  proof_only(identical(before, after))
}

// A refusal could give the secret away too, so those are compared as well.
type Outcome<T, E> = replied(T) | refused(E)

fn outcome<T, E>(call: fn() -> T fails E) -> Outcome<T, E> {
  :replied(call() catch refusal { return :refused(refusal) })
}

// ## Mutations
// Add a proof for each new mutation of a container, a flag or a list.

// In one world `one` flagged the container, and in the other it was `other`.
pub data Worlds { db: State, tx: Tx, container_id: Text, one: User, other: User }

// Whether a third person gets the same reply or refusal in both worlds. The same has to be saved
// too, or a later call could show it.
inline fn Worlds.agree<T, E>(
  self,
  caller: User,
  mutation: fn(edit State, edit Tx) -> T fails E,
) -> ProofOnly<Bool> {
  if caller.id == @one.id or caller.id == @other.id { return proof_only(true) }
  (reply, saved, _) = @run_with(@one, mutation)
  (other_reply, other_saved, _) = @run_with(@other, mutation)
  proof_only(
    identical(reply, other_reply) and saved.differs_only_in_flagger(other_saved, @container_id)
  )
}

inline fn Worlds.run_with<T, E>(
  self,
  flagger: User,
  mutation: fn(edit State, edit Tx) -> T fails E,
) -> (Outcome<T, E>, State, Tx) {
  var db = copy @db, tx = copy @tx
  db.set_flagger(flagger, @container_id)
  reply = mutation(edit db, edit tx) catch refusal { return (:refused(refusal), db, tx) }
  (:replied(reply), db, tx)
}

pub fn hidden_by_add(worlds: Worlds, user: User, label: Label) -> ProofOnly<Bool> {
  claim result

  worlds.agree(user, (edit db, edit tx) => containers.add(user, edit db, edit tx, label))
}

pub fn hidden_by_relabel(
  worlds: Worlds,
  user: User,
  id: Text,
  change: Edit<Label>,
) -> ProofOnly<Bool> {
  claim result

  worlds.agree(user, (edit db, _) => containers.relabel(user, edit db, id, change))
}

pub fn hidden_by_take_out(worlds: Worlds, user: User, seen: Seen<Item>) -> ProofOnly<Bool> {
  claim result

  worlds.agree(user, (edit db, edit tx) => containers.take_out(user, edit db, edit tx, seen))
}

pub fn hidden_by_put_back(worlds: Worlds, user: User, id: Text) -> ProofOnly<Bool> {
  claim result

  worlds.agree(user, (edit db, edit tx) => containers.put_back(user, edit db, tx.now, id))
}

pub fn hidden_by_raise(worlds: Worlds, user: User, seen: Seen<Item>) -> ProofOnly<Bool> {
  claim result

  worlds.agree(user, (edit db, edit tx) => flags.raise(user, edit db, tx.now, seen))
}

pub fn hidden_by_take_back(worlds: Worlds, user: User, id: Text) -> ProofOnly<Bool> {
  claim result

  worlds.agree(user, (edit db, _) => flags.take_back(user, edit db, id))
}

pub fn hidden_by_renew(worlds: Worlds, user: User, id: Text) -> ProofOnly<Bool> {
  claim result

  worlds.agree(user, (edit db, edit tx) => flags.renew(user, edit db, tx.now, id))
}

pub fn hidden_by_open(worlds: Worlds, user: User) -> ProofOnly<Bool> {
  claim result

  worlds.agree(user, (edit db, edit tx) => cleanouts.open(user, edit db, edit tx))
}

pub fn hidden_by_throw_out(
  worlds: Worlds,
  user: User,
  list_id: Text,
  seen: Seen<Item>,
) -> ProofOnly<Bool> {
  claim result

  worlds.agree(
    user,
    (edit db, edit tx) => cleanouts.throw_out(user, edit db, tx.now, list_id, seen),
  )
}

pub fn hidden_by_finish(worlds: Worlds, user: User, list_id: Text) -> ProofOnly<Bool> {
  claim result

  worlds.agree(user, (edit db, _) => cleanouts.finish(user, edit db, list_id))
}

pub fn hidden_by_report(worlds: Worlds, user: User, label: Label) -> ProofOnly<Bool> {
  claim result

  worlds.agree(user, (edit db, edit tx) => reports.add(user, edit db, edit tx, label))
}

pub fn hidden_by_withdraw(worlds: Worlds, user: User, id: Text) -> ProofOnly<Bool> {
  claim result

  worlds.agree(user, (edit db, _) => reports.withdraw(user, edit db, id))
}

pub fn hidden_by_say_mine(worlds: Worlds, user: User, id: Text) -> ProofOnly<Bool> {
  claim result

  worlds.agree(user, (edit db, edit tx) => reports.say_mine(user, edit db, tx.now, id))
}

pub fn hidden_by_say_not_mine(worlds: Worlds, user: User, id: Text) -> ProofOnly<Bool> {
  claim result

  worlds.agree(user, (edit db, _) => answers.say_not_mine(user, edit db, id))
}

pub fn hidden_by_set_long_leave(worlds: Worlds, user: User, is_on: Bool) -> ProofOnly<Bool> {
  claim result

  worlds.agree(user, (edit db, _) => answers.set_long_leave(user, edit db, is_on))
}

pub fn hidden_by_set_offered(
  worlds: Worlds,
  user: User,
  id: Text,
  is_offered: Bool,
) -> ProofOnly<Bool> {
  claim result

  worlds.agree(user, (edit db, _) => offers.set_offered(user, edit db, id, is_offered))
}

pub fn hidden_by_accept(worlds: Worlds, user: User, seen: Seen<Item>) -> ProofOnly<Bool> {
  claim result

  worlds.agree(user, (edit db, edit tx) => offers.accept(user, edit db, tx.now, seen))
}

// ## The flagger's own calls
// The proofs above start from worlds that differ only in the private table. These show that real
// ones do, so that neither call leaves a trace of its caller anywhere else in the State.

pub fn raising_leaves_no_trace(worlds: Worlds, seen: Seen<Item>) -> ProofOnly<Bool> fails nothing {
  claim result

  (db, other_db) = (worlds.raised_by(worlds.one, seen), worlds.raised_by(worlds.other, seen))
  proof_only(db.differs_only_in_flagger(other_db, seen.value.id))
}

inline fn Worlds.raised_by(self, flagger: User, seen: Seen<Item>) -> State {
  var db = copy @db
  flags.raise(flagger, edit db, @tx.now, seen) catch _ { return db }
  db
}

pub fn taking_back_leaves_no_trace(worlds: Worlds) -> ProofOnly<Bool> fails nothing {
  claim result

  Worlds { container_id: id, one, other, .. } = worlds
  owner_id = worlds.db.containers.get(id)?.owner_id
  if owner_id == one.id or owner_id == other.id { return proof_only(true) }  // An owner can't.
  (_, db, _) = worlds.run_with(one, (edit it, _) => flags.take_back(one, edit it, id))
  (_, other_db, _) = worlds.run_with(other, (edit it, _) => flags.take_back(other, edit it, id))
  proof_only(db.differs_only_in_flagger(other_db, id))
}

pub fn reporting_leaves_no_trace(worlds: Worlds, label: Label) -> ProofOnly<Bool> fails nothing {
  claim result

  (id, db, _) = worlds.reported_by(worlds.one, label)
  (other_id, other_db, _) = worlds.reported_by(worlds.other, label)
  proof_only(id == other_id and db.differs_only_in_flagger(other_db, id))
}

// The id is empty if the report is refused.
inline fn Worlds.reported_by(self, reporter: User, label: Label) -> (Text, State, Tx) {
  var db = copy @db, tx = copy @tx
  id = reports.add(reporter, edit db, edit tx, label) catch _ { "" }
  (id, db, tx)
}

pub fn withdrawing_leaves_no_trace(worlds: Worlds) -> ProofOnly<Bool> fails nothing {
  claim result

  Worlds { container_id: id, one, other, .. } = worlds
  (_, db, _) = worlds.run_with(one, (edit it, _) => reports.withdraw(one, edit it, id))
  (_, other_db, _) = worlds.run_with(other, (edit it, _) => reports.withdraw(other, edit it, id))
  proof_only(db.differs_only_in_flagger(other_db, id))
}
