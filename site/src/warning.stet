// A countdown that mustn't be missed. Draw it straight among a race's panels, since it can only
// stay in the window along the height of its parent.
import widgets/toasts
import ./timer { Timer }

// `reminder` is for someone whom it threatens, and `answer` is the way for them to stop it.
pub view Warning(
  seconds: Int,
  when_over: Str,
  reminder: Str?,
  children: view(),
  answer: view(),
  ...div,
) {
  // On a phone a dialog hides the whole screen, but not a toast.
  task remind_over_dialogs {
    restart on reminder

    text = reminder else return
    loop {
      if not Window.find("dialog[open]", "open").is_empty() {
        toasts.show(text, kind: :warning, duration: 10s)
      }

      await Window.wait_for_match("dialog[open]")
    }
  }

  <div class="alert pinned" ...>
    children()
    <div class="countdown"><Timer seconds={seconds} when_over={when_over}/>answer()</div>
  </div>
}
