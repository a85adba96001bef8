// Whether people can create their own accounts. The counts are the bank's own business, so an admin
// has to invite everyone.
pub const anyone_may_join = false
