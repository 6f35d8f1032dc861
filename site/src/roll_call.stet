// Between a cup's races: who is missing, the countdown, and the way on.
import icons { Icon }
import widgets/dialog
import ../../src/cup_view { CupView }
import ../../src/next_race
import ./timer { Timer }
import ./words

// `code` is the cup's latest race.
pub view RollCall(code: Text, cup: CupView) {
  live answer = Server.next_race.waiting(code)

  action end_cup() {
    skip if running

    if await dialog.confirm(
      "End the cup as it stands?",
      detail: "Whoever leads it now is champion.",
      accept: "End it",
      decline: "Keep waiting",
      is_destructive: true,
    ) {
      await Server.next_race.end_cup(code)
    }
  }

  some(some(waiting)) = @answer else return
  missing = cup.lines.filter(line => waiting.missing.has(line.paint))
  names = words.listed(missing.map(line => line.name))

  <div class="stack roll-call">
    <div class="alert" class.warning={waiting.offer is :ready and waiting.seconds_left is not none}>
      <p role="status">
        <span class="missing">"Race {cup.races.size + 1} is waiting for {names}."</span>
        if waiting.offer is :ready and waiting.seconds_left is not none {
          <strong>"Get ready, or the others can go on without you."</strong>
        } else if waiting.offer is not :ready and cup.lines.any(line => line.is_mine) {
          <span>"You’re ready."</span>
        }
      </p>
      if waiting.seconds_left is some(seconds) { <Timer seconds={seconds} when_over="Time’s up"/> }
    </div>
    match waiting.offer {
      :ready => <button class="primary" on.click={await Server.next_race.ready(code)}>
        <Icon name={icons.flag}/>"Ready"
      </button>
      :start_without_rest => <button on.click={await Server.next_race.start_without_rest(code)}>
        "Start without them"
      </button>
      :end_cup => <button on.click={end_cup()}>"End the cup"</button>
      :nothing => {}
    }
  </div>
}
