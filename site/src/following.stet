// Takes someone to a race as it starts. It draws nothing.
import router
import ../../src/watching { RaceView }

pub view FollowStarts(race: RaceView) {
  live latest_code = race.cup?.races.last() else race.code
  var latest_on_arrival = @latest_code

  // Someone who has gone back to an earlier race is left to watch it, unless they have to drive.
  task follow_cup {
    restart on @latest_code

    if @latest_code == @latest_on_arrival { return }
    if race.code == @latest_on_arrival or race.cup?.is_in_latest == true {
      router.push("/races/{@latest_code}")
    }
  }

  // The lobby's buttons may be far below the board.
  task show_start {
    if race.stage is not :lobby { return }
    await until race.stage is not :lobby
    Window.scroll("html", 0, 0)
  }
}
