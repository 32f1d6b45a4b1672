// The colors that mean something. They're the same on the trail, the gauges and the slip, and
// style.css has them too.

pub const mount = "#c62f22"
pub const fresh = "#1d6fa5"
