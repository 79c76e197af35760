// Whether people can create their own accounts. Anyone who did would be an inspector, so an admin
// invites each of them instead.
pub const anyone_may_join = false
