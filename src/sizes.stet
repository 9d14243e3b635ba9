// The largest sizes that may be asked for. A larger one is taken for a typing mistake.

pub const max_power = 1000
pub const max_order = 10_000
pub const max_steps = 1_000_000
