// Who may change what.

// The role that server/members gives the admin from the settings. Routes that take a `Staff` need
// it.
pub const admin_role = 1
