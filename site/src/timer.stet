// A countdown that the server keeps.

// `when_over` takes the place of "0:00".
pub view Timer(seconds: Int, when_over: Str) {
  var seconds_left = seconds

  // The server only sends the time every few seconds.
  task tick {
    restart on seconds

    @seconds_left = seconds
    while @seconds_left > 0 {
      await sleep(1s)
      @seconds_left -= 1
    }
  }

  <strong role="timer">
    if @seconds_left == 0 {
      {when_over}
    } else {
      "{@seconds_left / 60}:{(@seconds_left % 60).zero_pad(2)}"
    }
  </strong>
}
