// Who may do what. The server belongs to one company, whose people are counsel or reviewers.

// Counsel are the server's staff, so a route that takes `Staff` is for counsel alone.
pub const counsel_role = 1
