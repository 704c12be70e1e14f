// "No part" stands where a part would, for the answers that name none.

// What a choice among the parts has in place of an id.
pub const choice = "none"

// It's shown wherever a part's name would be, so no part may be given this name.
pub const label = "No part"
