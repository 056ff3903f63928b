// Who may see and do what. Queries and mutations get their rows from these functions, and don't
// test the user themselves. Only invited people have accounts, and each of them may read every row,
// so a function that only reads asks for nothing more than a `User`.
import calls
import server/backend { User }
import ./roles
import ./state { State, Wall }

pub fn is_owner(user: User) -> Bool { roles.with_rank(user.role) is :owner }

// ## Walls

pub fn walls(db: State, _user: User) -> List<(Text, Wall)> { db.walls.all().to_list() }
