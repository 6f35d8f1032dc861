// Which of a cup's races this is, and the cup's table.
import extra/data_table
import ../../src/cup_view { CupLine, CupView }
import ../../src/watching { RaceView }
import ./car_art { CarIcon }

pub fn race_title(race: RaceView, cup: CupView) -> Text {
  "Race {cup.number} of {race.length.races}"
}

pub view CupPanel(race: RaceView, cup: CupView) {
  live columns = [data_table.column("name", "Driver", sortable: false)]
    + List.filled_by(race.length.races, i => {
      data_table.column("{i}", "R{i + 1}", numeric: true, has_data: false)
    })
    + [data_table.column("total", "Total", sortable: false)]
  live table = data_table.table(cup.lines, line => line.paint.name, @columns)

  <section class="card stack cup">
    <h2>{race_title(race, cup)}</h2>
    <data_table.Table table={@table} label="The cup’s table" cards={false} class="points">
      view cell(line, field) {
        if field.to_int() is some(i) {
          {points_in(line, i)}
        } else if field == "name" {
          <span class="driver" class.mine={line.is_mine}>
            <CarIcon paint={line.paint}/>{line.name}
          </span>
        } else {
          <strong>"{line.total}"</strong>
        }
      }
    </data_table.Table>
    if cup.races.size > 1 {
      <nav class="row" aria-label="The cup’s races">
        for i, code in cup.races key i {
          <a
            class="button small"
            href="/races/{code}"
            aria-current={if code == race.code { "page" }}
          >
            "Race {i + 1}"
          </a>
        }
      </nav>
    }
  </section>
}

fn points_in(line: CupLine, race: Int) -> Text {
  match line.points.get(race) {
    some(some(points)) => "{points}"
    some(none) => "–"
    none => ""
  }
}
