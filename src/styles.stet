// The styles that the views share.
import extra/tui { Style }

pub const bold = Style { bold: true }
pub const dim = Style { dim: true }

// For what the log can't explain or settle.
pub const warning = Style { color: :yellow, bold: true }
