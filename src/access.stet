// Who may see and do what. Queries and mutations get their rows from these functions, and don't
// test the user themselves.
import server/backend { User }
import ./roles
import ./state { Fence, Profile, State }

pub fn is_leader(user: User) -> Bool { roles.is_leader(user.role) }

pub fn profile(db: State, _user: User, id: Str) -> Profile {
  db.profiles.get(id) else panic("every account is saved with a profile")
}

// The group shares its fences, so anyone who is signed in sees them all, each with its id.
pub fn fences(db: State, _user: User) -> List<(Text, Fence)> {
  db.fences.all().map(row => (row.key(), row.value()))
}
