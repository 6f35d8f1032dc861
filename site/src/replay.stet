// Shows rounds of a race again, one after another.

// `track_id` is the element to scroll to.
pub helper replayer(track_id: Str) {
  pub var round: Int? = none  // the one that's being shown

  pub action play(first: Int, last: Int) {
    restart if running

    @round = first  // so that the order is there to be scrolled to
    Window.scroll_into_view(track_id)
    for next in first..=last {
      @round = next
      await sleep(if next == last { 3s } else { 1.6s })
    }

    @round = none
  }
}
