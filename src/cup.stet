// A cup as it's saved, under the code of its first race. Anyone who has a code may know all of this.
import ../share/lengths { Length }

// A single race has none.
pub data Cup {
  length: Length,
  races: List<Text>,  // the codes of those so far, from the first
}
