fn line(name: Str, total: Int, wins: Int, is_champion: Bool) -> CupLine {
  CupLine { paint: :red, name, is_mine: false, points: [], total, wins, is_champion }
}

fn told(runner_up: CupLine) -> Text {
  lines = [line("Ann", 5, 2, true), copy runner_up]
  "{headline(lines)} {explanation(lines)}"
}

test "the champion is explained by whatever decided it" {
  expect told(line("Bo", 4, 2, false)) == "Ann wins the cup! Champion, with 5 points."
  expect told(line("Bo", 5, 1, false))
    == "Ann wins the cup! Level on 5 points, and champion by the most races won."
  expect told(line("Bo", 5, 2, false))
    == "Ann wins the cup! Level on 5 points and on races won, and champion by the last race."
  expect told(line("Bo", 5, 2, true))
    == "Ann and Bo share the cup! Level on 5 points, on races won, and in the last race."
}
