// The largest sizes that may be asked for. A larger one is taken for a typing mistake.

pub const max_power = 1000
pub const max_order = 10_000
pub const max_steps = 1_000_000

// With a parameter: its highest power in Q or R, and the largest order and number of steps.
pub const max_parameter_power = 2
pub const max_parameter_steps = 100
