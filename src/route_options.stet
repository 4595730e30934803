// Limits that the routes of several modules share.
import server/http

// For a route whose body may name, and whose work may touch, as many items as the quotas allow.
pub const many_items = http.Options { max_body: 8 << 20, cpu: 5s }
