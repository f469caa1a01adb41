// What each color means. A color never stands alone, since the terminal may have none.
import extra/tui { Style }

pub const plain = Style {}
pub const strong = Style { bold: true }
pub const muted = Style { dim: true }
pub const good = Style { color: :green }
pub const warning = Style { color: :yellow }
pub const danger = Style { color: :red, bold: true }
pub const accent = Style { color: :cyan }
