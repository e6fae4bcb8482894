// Whether people can create their own accounts. Here a foreman has to invite each of them, since
// nobody could withdraw a stranger's rating.
pub const anyone_may_join = false
