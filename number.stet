// One number type that moves among small integers, long integers, fractions and floats as needed,
// and always knows whether it is still exact.

pub module
