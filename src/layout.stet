// The measures that the screens share.

// Every screen is this wide, and stands in the middle of a wider window.
pub const screen_width = 80
pub const min_rows = 24
