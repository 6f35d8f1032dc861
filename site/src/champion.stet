// Who won a cup, and how.
import icons { Icon }
import ../../src/cup_view { CupLine, CupView }
import ./words

pub view Champion(cup: CupView) {
  <hgroup class="champion" role="status">
    <Icon name={icons.crown} class="crown"/>
    <h2>{headline(cup.lines)}</h2>
    <p>{explanation(cup.lines)}</p>
  </hgroup>
}

fn headline(lines: [CupLine]) -> Text {
  champions = lines.filter(line => line.is_champion)
  match champions {
    [only] => if only.is_mine { "You win the cup!" } else { "{only.name} wins the cup!" }
    else => "{words.listed(champions.map(line => line.name))} share the cup!"
  }
}

// `lines` has the leader first.
fn explanation(lines: [CupLine]) -> Text {
  (leader, next) = (lines[0], lines[1])
  points = leader.total.with_noun("point", "points")
  if next.is_champion {
    return "Level on {points}, on races won, and in the last race."
  }

  if next.total < leader.total { return "Champion, with {points}." }
  if next.wins < leader.wins {
    return "Level on {points}, and champion by the most races won."
  }

  "Level on {points} and on races won, and champion by the last race."
}
