// The limits for routes that need more than the server's defaults.
import server/http

// One change may move every address that there is. It's saved whole or not at all, so other writers
// wait for it, though visitors don't.
pub const for_moving_addresses = http.Options { cpu: 30s, time_limit: 120s, memory: 2 << 30 }
