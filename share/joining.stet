// Whether people can create their own accounts. The ratings are the group's own business, so an
// analyst has to invite each person.
pub const anyone_may_join = false
