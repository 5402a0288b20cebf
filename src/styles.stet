// The styles that more than one part of the screen uses.
import extra/tui { Style }

// For what's only there to guide the eye, such as headings, rules, axes and help.
pub const muted = Style { dim: true }
