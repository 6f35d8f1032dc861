// A cup as it's saved, under the code of its first race. Anyone who has a code may know all of this.
import ../share/lengths { Length }
import ./race { Race }

// A single race has none.
pub data Cup {
  length: Length,
  races: List<Text>,  // the codes of those so far, from the first
}

// A cup that has started, with the code that it's saved under. The drivers of its first race are
// its field.
pub data Series { code: Text, cup: Cup, first: Race }
