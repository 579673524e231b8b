// The time and memory that a request about the largest paper needs.
import server/http

pub const max_build_time = 10s

// For the routes that handle a paper's whole credits, which can be tens of megabytes.
pub const whole_credits = http.Options { cpu: max_build_time, memory: 1 << 30 }
