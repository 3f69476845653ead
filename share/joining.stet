// Whether people can create their own accounts. If not, a chief forester invites each one.
pub const anyone_may_join = true
