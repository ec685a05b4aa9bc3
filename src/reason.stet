// Why someone asked for leave, or is absent. It's saved only inside a `Private` row.
pub type Reason = Text where it.char_count() <= 1_000, "Keep the reason to 1,000 characters."
