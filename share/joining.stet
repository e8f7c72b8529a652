// Whether people can create their own accounts. A stranger's counts would be pooled with everyone
// else's, so a lab head has to invite each person.
pub const anyone_may_join = false
