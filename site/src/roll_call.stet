// Between a cup's races: who is missing, the countdown, and the way on.
import icons { Icon }
import widgets/dialog
import ../../src/cup_view { CupView }
import ../../src/next_race { Waiting }
import ./timer { Timer }
import ./viewer
import ./warning { Warning }
import ./words

// `code` is the cup's latest race.
pub view RollCall(code: Text, cup: CupView) {
  live answer = Server.next_race.waiting(code)

  action end_cup() {
    skip if running

    if await dialog.confirm(
      "End the cup as it stands?",
      detail: "Whoever leads it now is champion.",
      accept: "End it",
      decline: "Keep waiting",
      is_destructive: true,
    ) {
      await Server.next_race.end_cup(code)
    }
  }

  some(some(waiting)) = @answer else return
  missing = cup.lines.filter(line => waiting.missing.has(line.paint))
  names = words.listed(missing.map(line => line.name))

  // Someone who is warned has their countdown and their button in the warning.
  is_warned = seconds_to_get_ready(waiting) is not none

  <div class="stack roll-call">
    <div class="alert">
      <p role="status">
        <span class="missing">"Race {cup.races.size + 1} is waiting for {names}."</span>
        if waiting.offer is not :ready and viewer.is_in_field(cup) {
          <span>"You’re ready."</span>
        }
      </p>
      if not is_warned and waiting.seconds_left is some(seconds) {
        <Timer seconds={seconds} when_over="Time’s up"/>
      }
    </div>
    match waiting.offer {
      :ready => if not is_warned { <ReadyButton code={code}/> }
      :start_without_rest => <button on.click={await Server.next_race.start_without_rest(code)}>
        "Start without them"
      </button>
      :end_cup => <button on.click={end_cup()}>"End the cup"</button>
      :nothing => {}
    }
  </div>
}

// `code` is the cup's latest race here too.
pub view ReadyWarning(code: Text, cup: CupView) {
  live answer = Server.next_race.waiting(code)

  some(some(waiting)) = @answer else return
  seconds = seconds_to_get_ready(waiting) else return

  <Warning
    seconds={seconds}
    when_over="Time’s up"
    reminder="Say that you’re ready, or the others can go on without you."
    class="warning"
  >
    <p role="alert">
      <span>"Race {cup.races.size + 1} is next."</span>
      <strong>"Get ready, or the others can go on without you."</strong>
    </p>
    view answer() { <ReadyButton code={code}/> }
  </Warning>
}

// It's none unless the countdown has begun, and the user is in the field and isn't ready.
fn seconds_to_get_ready(waiting: Waiting) -> Int? {
  if waiting.offer is :ready { waiting.seconds_left } else { none }
}

view ReadyButton(code: Text) {
  <button class="primary" on.click={await Server.next_race.ready(code)}>
    <Icon name={icons.flag}/>"Ready"
  </button>
}
