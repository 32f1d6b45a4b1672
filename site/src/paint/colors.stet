// The colors that mean something. The mount is always red and the fresh horse blue, here and in
// style.css.

pub const mount = "#c62f22"
pub const fresh = "#1d6fa5"
