// What a choice among the parts has in place of an id, for "No part".
pub const no_part = "none"
