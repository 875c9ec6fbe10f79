// Whether people can create their own accounts. If not, an admin has to invite each of them.
// Whoever joins is a reader, and can see the whole catalog.
pub const anyone_may_join = false
