// What the host picks in the lobby.
pub table Length | races: Int | title: Str {
  single         | 1          | "Single race"
  three          | 3          | "Cup of three"
  five           | 5          | "Cup of five"
}
