// Who may do what.

pub const admin_role = 1
