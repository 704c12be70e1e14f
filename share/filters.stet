// What a choice among the parts has in place of an id, for "No part".
pub const no_part = "none"

// What it's called wherever a part's name would be, so no part may be given this name.
pub const no_part_label = "No part"
