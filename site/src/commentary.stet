// Tells the story of a round.
import ../../share/roundabout { Target }
import ../../share/traffic { Turn }
import ./words { listed }

// `names` and `turns` are both by seat.
pub fn describe(names: [Text], turns: [Turn?]) -> List<Text> {
  var fibs = List<Text>(), exits = List<Text>(), blocked = List<Text>()
  var clashes = Map<Target?, List<Text>>()
  for seat, name in names {
    turn = turns[seat] else continue
    target = turn.from.target(turn.move)
    if turn.move != turn.signal {
      fibs.push("{name} fibbed, and chose to {turn.move.title.lower_ascii()}.")
    }

    if turn.outcome is :clashed { clashes.get_or_insert(target, []).push(name) }
    if turn.outcome is :blocked { blocked.push(name) }
    if target is some(:exit(exit)) { exits.push("{name} left at the {exit.title}.") }
  }

  var lines = fibs + clashes.values().map(rivals => "{listed(rivals)} clashed.")
  if not blocked.is_empty() { lines.push("That blocked {listed(blocked)}.") }
  lines.append(exits)
  if lines.is_empty() { lines.push("No fibs, and no stalls.") }
  lines
}
