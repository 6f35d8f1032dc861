// The rules, as a player needs them.
import icons { Icon }
import widgets/dialog
import ../../share/stages { max_rounds }

pub view Rules() {
  <ol class="rules">
    <Rule icon={icons.signpost} title="Get to your secret exit">
      "Reach the outer space beside it, and move out. The first driver to do that wins. Take any other exit, and you’re out."
    </Rule>
    <Rule icon={icons.chevrons_right} title="The inner lane is quicker">
      "Every car advances one space a round, and the inner spaces are twice as long. The trouble is getting out again."
    </Rule>
    <Rule icon={icons.arrow_big_left} title="Signal in public">
      "Show whether you’ll move in, stay in lane or move out. The signals lock when the last one is on."
    </Rule>
    <Rule icon={icons.venetian_mask} title="Move in secret">
      "Then seal your real move. If it isn’t what you signaled, that’s a fib, and you only get two."
    </Rule>
    <Rule icon={icons.traffic_cone} title="Mind the traffic">
      "Cars that aim for the same space all stall. So does any car that they block."
    </Rule>
    <Rule icon={icons.trophy} title="Honesty breaks a tie">
      "In a photo finish, the fewest fibs win. If nobody is home after {max_rounds} rounds, it’s gridlock."
    </Rule>
    <Rule icon={icons.crown} title="Race for a cup">
      "The host can pick a cup of three or five races. The most points win it. A tie goes to the most races won, and then to the most points in the last race."
    </Rule>
    <Rule icon={icons.list_ordered} title="In a cup, every place counts">
      "You score a point for each car behind you, and two more for a win. Cars that are home come first, then those nearest their exits, and fewer fibs break a tie. Cars that are out come last."
    </Rule>
    <Rule icon={icons.timer} title="Be ready for the next race">
      "It starts when everyone is ready, with the leader at the back and two fibs each. A minute after the first “Ready”, it can start without you, but you keep your points. A driver who is left alone can end the cup."
    </Rule>
  </ol>
}

view Rule(icon: icons.Drawing, title: Str, children: view()) {
  <li><Icon name={icon} class="emblem"/><strong>{title}</strong><p class="muted">children()</p></li>
}

pub view HowToPlayButton() {
  var is_open = false

  <button class="ghost" aria-label="How to play" on.click={@is_open = true}>
    <Icon name={icons.book_open}/><span class="wide-only">"How to play"</span>
  </button>
  if @is_open {
    <dialog.Dialog aria-label="The rules" on.close={@is_open = false}>
      <div class="stack">
        <h2 tabindex="-1" autofocus>"How to play"</h2>
        <Rules/>
        <button class="primary" on.click={@is_open = false}>"Got it"</button>
      </div>
    </dialog.Dialog>
  }
}
