// Whether the dialog for Mend all is open.
pub var is_open = false

pub fn open() { @is_open = true }
pub fn close() { @is_open = false }
