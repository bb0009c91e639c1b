// The departure board: when each neighborhood leaves, and when the water cuts it off.
import extra/data_table
import ./clock
import ./departures { Departures }
import ./network { high_water }
import ./order_marks { OrderMarks }
import ./playhead { time_of_day }
import ./session
import ./sheet

// A bar of the chart is at its full height when this many people leave in one minute.
const tallest_bar = 200

pub view Board() {
  live rows = departures.of_drill(session.drill)
  live columns = [
    data_table.column("name", "From"),
    data_table.column("leaving", "Departures", sortable: false),
    data_table.column("cut_off", "Cut off", numeric: true),
    data_table.column("unplanned", "No plan", numeric: true),
  ]
  live table = data_table.table(@rows, row => row.name, @columns)

  <div class="board">
    <data_table.Table table={@table} label="Neighborhoods" cards={false}>
      view cell(row, field) {
        match field {
          "name" => <span class="name">
            <button
              id="board-name-{row.place}"
              class="link"
              aria-expanded={session.sheet_home == row.place}
              on.click={sheet.open(row.place, :board)}
              on.pointerenter={session.aim_at(:site(row.place))}
              on.pointerleave={session.aim_at(none)}
            >
              {row.name}
            </button>
            <OrderMarks home={row.place}/>
          </span>
          "leaving" => <Stagger row={row}/>
          "cut_off" => <span class.passed={clock.minute >= row.cut_off}>
            {time_of_day(row.cut_off)}
          </span>
          else => if row.unplanned > 0 { <b>{row.unplanned.with_commas()}</b> } else { "0" }
        }
      }
    </data_table.Table>
  </div>
}

view Stagger(row: Departures) {
  <svg viewBox="0 0 {high_water} {tallest_bar}" preserveAspectRatio="none" aria-hidden="true">
    <rect class="water" x={row.cut_off} width={high_water} height={tallest_bar}/>
    if row.wait_until is some(until) { <rect class="wait" width={until} height={tallest_bar}/> }
    <polygon points={skyline(row.leaving)}/>
    <rect class="now" x={clock.minute} width="1.5" height={tallest_bar}/>
  </svg>
}

fn skyline(leaving: [Int]) -> Text {
  var points = "0,{tallest_bar}"
  for minute, people in leaving {
    top = tallest_bar - min(people, tallest_bar)
    points.add(" {minute},{top} {minute + 1},{top}")
  }

  points
}
