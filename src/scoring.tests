import ../share/cars { FibCount, Place }
import ./race { race_with }

// Every car in these tests is heading for the Zoo.
const home = Place.home(:zoo)
const two_away = Place.on(:outer(11))
const three_away = Place.on(:inner(4))
const nine_away = Place.on(:outer(13))

expect [two_away, three_away, nine_away].map(it => route.rounds_to(:zoo, it.space() else never))
  == [2, 3, 9]

fn scored(cars: [(Place, FibCount)]) -> List<Score> {
  scores(race_with(cars), List.filled(cars.size, Exit.zoo))
}

fn points_of(cars: [(Place, FibCount)]) -> List<Int> { scored(cars).map(score => score.points) }

test "those who are home come first, then the nearest, and then those who told the fewest fibs" {
  expect points_of([(home, 2), (two_away, 1), (nine_away, 0), (two_away, 2)]) == [5, 2, 0, 1]
  expect points_of([(three_away, 0), (two_away, 2), (home, 0)]) == [0, 1, 4]
}

test "level cars score the same, and nothing for each other" {
  shared: List<(Place, FibCount)> = [(:retired, 0), (home, 1), (home, 1), (two_away, 0)]
  expect points_of(shared) == [0, 4, 4, 1]
  expect scored(shared).map(score => score.position) == [4, 1, 1, 3]
  expect points_of([(:retired, 0), (home, 1), (home, 2), (two_away, 0)]) == [0, 5, 2, 1]
}

test "cars that are out are level whatever their fibs, and a race with no winner is scored too" {
  expect points_of([(:retired, 0), (:towed, 1), (:wrong_exit(:beach), 2), (nine_away, 2)])
    == [0, 0, 0, 3]
  expect points_of([(:retired, 0), (:retired, 1)]) == [0, 0]
}

test "each car is measured to its own exit" {
  race = race_with([(two_away, 0), (nine_away, 0)])
  expect scores(race, [:castle, :funfair]).map(score => score.points) == [0, 1]
}

// The table after these races, each of which says where the first few paints ended.
fn table_after(races: [List<Place>]) -> List<Tally> {
  results = races.map(places => scored(places.map(place => (place, FibCount(0)))))
  tallies(Paint.all[..races[0].size], results)
}

fn champions(lines: [Tally]) -> List<Paint> {
  lines.filter(line => is_on_top(line, lines)).map(line => line.paint)
}

test "a tie on points and wins goes to the last race" {
  lines = table_after([[home, two_away], [home, home], [two_away, home]])
  expect lines == [
    Tally { paint: :blue, points: [0, 2, 3], total: 5, wins: 2 },
    Tally { paint: :red, points: [3, 2, 0], total: 5, wins: 2 },
  ]

  expect champions(lines) == [:blue]
}

test "a tie on points goes to the most wins before the last race, and is otherwise shared" {
  lines = table_after([
    [home, two_away, nine_away],
    [nine_away, two_away, home],
    [:retired, nine_away, :retired],
  ])

  expect lines.map(line => (line.paint, line.total)) == [(:red, 4), (:white, 4), (:blue, 4)]
  expect champions(lines) == [:red, :white]
}

test "a car that sits out keeps its points, and has none in that race to break a tie" {
  lines = table_after([[:retired, :retired, home], [home, :retired], [two_away, :retired]])
  expect lines == [
    Tally { paint: :red, points: [0, 3, 1], total: 4, wins: 1 },
    Tally { paint: :white, points: [4, none, none], total: 4, wins: 1 },
    Tally { paint: :blue, points: [0, 0, 0], total: 0, wins: 0 },
  ]

  expect champions(lines) == [:red]
}
