// The styles that several parts of the screen share.
import extra/tui { Style }

pub const plain = Style {}
pub const faint = Style { dim: true }
pub const strong = Style { bold: true }
pub const good = Style { color: :green, bold: true }
pub const bad = Style { color: :red, bold: true }
pub const draft = Style { color: :yellow }
pub const compared = Style { color: :magenta, bold: true }
pub const water = Style { color: :cyan }
pub const heat = Style { color: :red }
