// How saved rows may change. These run after every change, whichever mutation made it, and nothing
// is saved if one is broken. `stet prove` also shows that no mutation breaks a `keeps_rule`.
import server/saved_state { Tx }
import ./roles { Role }
import ./state { State }

fn is_owner(tx: Tx) -> Bool { tx.role >= Role.owner.rank() }

pub fn for_names(before: State, after: State, edit tx: Tx) {
  only_own_name = after.names.all_changes(before.names, (id, _, _) => id == tx.user_id)
  tx.guard_rule("only an owner sets someone else's name", only_own_name or is_owner(tx))
}

pub fn for_walls(before: State, after: State, edit tx: Tx) {
  by_owner = after.walls.all_changes(before.walls, (_, _, _) => is_owner(tx))
  kept_by_owner = tx.keeps_rule("only an owner adds, changes or removes a wall", by_owner)
  proved require kept_by_owner
}
