// The limits that have to be higher than the server's defaults.
import server/http
import server/saved_state

// One change may move every address that there is. It's saved whole or not at all, so other writers
// wait for it, though visitors don't. `time_limit` is what ends it, since `cpu` then only limits
// each stretch of computing. The store also drops it once another writer has waited 10 s.
pub const for_moving_addresses = http.Options { cpu: 30s, time_limit: 120s, memory: 2 << 30 }

// A body full of the deepest paths takes 0.1 s, which on a slow machine is near the default limit.
pub const for_importing = http.Options { cpu: 1s }

// The store's default would refuse to move a few hundred thousand addresses.
pub const store_options = saved_state.Options { max_change_bytes: 1 << 30 }
