// The styles that several screens share.
import extra/tui { Style }

pub const dim = Style { dim: true }
pub const bold = Style { bold: true }
pub const alarm = Style { color: :red, bold: true }

// A screen's top line.
pub const banner = Style { reverse: true, bold: true }
