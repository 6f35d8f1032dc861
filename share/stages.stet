// A race leaves its lobby once, and then each round has signaling and choosing.
pub type Stage = lobby | signaling | choosing | finished

// Two stubborn drivers could stall each other for ever, so a race ends in gridlock after this.
pub const max_rounds = 30
