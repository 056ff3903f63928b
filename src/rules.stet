// The tests that `State.rules` makes of each change. Each is true if the change keeps its rule.
import server/saved_state { Tx }
import ./roles { Role }
import ./state { State }

fn is_owner(tx: Tx) -> Bool { tx.role >= Role.owner.rank() }

pub fn names_by_self_or_owner(before: State, after: State, tx: Tx) -> Bool {
  after.names.all_changes(before.names, (id, _, _) => id == tx.user_id or is_owner(tx))
}

// ## Walls

pub fn walls_by_owner(before: State, after: State, tx: Tx) -> Bool {
  after.walls.all_changes(before.walls, (_, _, _) => is_owner(tx))
}
