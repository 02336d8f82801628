// The limits that routes in several files share.
import server/http

// For a route that solves many days' flows. At the largest sizes, with six jobs under review on
// every day and every line watched, that takes up to about 10 s. The rest is for a slower or busier
// machine.
pub const solving: http.Options = http.Options { cpu: 30s }
