// Small pieces of English.
import ../../share/lengths { Length }

pub fn title(host_name: Str, length: Length) -> Text {
  if length is :single { "{host_name}’s race" } else { "{host_name}’s cup" }
}

// As in "Ann, Bo and Cy".
pub fn listed(names: [Text]) -> Text {
  last = names.last() else return ""
  if names.size == 1 { last } else { "{names[..names.size - 1].join(", ")} and {last}" }
}

expect listed(["Ann"]) == "Ann"
expect listed(["Ann", "Bo", "Cy"]) == "Ann, Bo and Cy"

// A position that several cars share is written as in "=1". `all` has each car's.
pub fn position(own: Int, all: [Int]) -> Text {
  if all.count(other => other == own) > 1 { "={own}" } else { "{own}" }
}

expect [1, 2, 2].map(own => position(own, [1, 2, 2])) == ["1", "=2", "=2"]
