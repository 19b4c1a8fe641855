// Every account sees the whole log, so people can't create their own. A leader invites each of
// them.
pub const anyone_may_join = false
