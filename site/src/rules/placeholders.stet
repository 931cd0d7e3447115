// The usual ways to write that a figure is missing. A note may begin with one, to explain it.
pub const placeholders: List<Text> = ["..", "...", "…", ":", "-", "–", "—", "~", "#", "n/a", "n.a."]
