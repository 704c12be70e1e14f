// What the library's filter by part has in place of an id, for "No part".
pub const no_part = "none"
