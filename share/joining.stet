// The book is for one firm's workshop, so nobody joins without an invitation.
pub const anyone_may_join = false
