// A race leaves its lobby once, and then each round has signaling and choosing.
pub type Stage = lobby | signaling | choosing | finished
