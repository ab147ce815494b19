// The panel's colors. Each kind of light also has a mark of its own, for terminals without color.
import extra/tui { Run, Style }

pub const plain = Style {}
pub const strong = Style { bold: true }
pub const muted = Style { dim: true }
pub const good = Style { color: :green }
pub const alarm = Style { color: :red, bold: true }
pub const sun = Style { color: :yellow }
pub const lamp = Style { color: :magenta }
pub const night = Style { color: :blue }
pub const price = Style { color: :cyan }

pub fn run(text: Str, style: Style = plain) -> Run { Run { text, style } }
