// The world moves in steps that are all the same length.

pub const steps_per_second = 60
pub const step_seconds: F32 = 1.0 / 60.0
