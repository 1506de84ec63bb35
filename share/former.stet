// A removed department or site is shown as "Legal (former)" while another has been renamed Legal.

pub const bare_former_mark = "(former)"
pub const former_mark = " " + bare_former_mark

// Whether a reader could take this name to be marked, whatever its capitals and spacing.
pub fn looks_former(name: Str) -> Bool { name.lower_ascii().ends_with(bare_former_mark) }

pub fn without_former_mark(shown: Str) -> Text { shown.strip_suffix(former_mark) else shown }
