// How much one account can have the server keep. Anyone can make an account, and a full server
// refuses everyone's saves.

// This counts those that they host and those that they've joined.
pub const max_outings = 100

// This counts the rides in all the outings that they host. A ride has at most 24 calls.
pub const max_hosted_rides = 5_000
