// A neighborhood's sheet: where its people go, why some have no plan, and its orders. It's in the
// panel, so that it never covers the map.
import icons { Icon }
import extra/data_table
import ./destinations
import ./network { PlaceId }
import ./order_forms { OrderForms }
import ./playhead { time_of_day }
import ./session
import ./stage
import ./wording

// The focus goes back to whichever of these opened the sheet.
pub type Opener = pointer | keys | board

var opener = Opener.pointer

pub fn open(home: PlaceId, opened_by: Opener) {
  session.show_sheet(home)
  @opener = opened_by
  stage.center_on(session.drill.island.sites[home].at)
  Window.focus("sheet")

  // If it doesn't all fit, its top shows.
  Window.scroll_into_view("sheet")
  Window.scroll_into_view("sheet-header")
}

pub fn close() {
  home = session.sheet_home else return
  session.show_sheet(none)
  Window.focus(if @opener == :board { "board-name-{home}" } else { "map" })
  if @opener == :keys { session.aim_at(:site(home)) }
}

pub view Sheet(home: PlaceId) {
  live name = session.drill.island.sites[home].name
  live reason = destinations.why_unplanned(session.drill.plan, home)
  live unplanned = session.drill.plan.unplanned[home]

  <section id="sheet" class="home-sheet" tabindex="-1" aria-label="{@name}'s sheet">
    <header id="sheet-header">
      <hgroup>
        <h2>{@name}</h2>
        <p>{wording.residents_and_cut_off(session.drill, home)}</p>
      </hgroup>
      <button class="icon ghost" aria-label="Close the sheet" on.click={close()}>
        <Icon name={icons.x}/>
      </button>
    </header>
    <Destinations home={home}/>
    if @reason is some(reason) {
      <p class="reason"><b>"{@unplanned.with_commas()} have no plan."</b> " {reason.text}"</p>
    }
    <OrderForms home={home}/>
  </section>
}

view Destinations(home: PlaceId) {
  live rows = destinations.of_home(session.drill.plan, home)
  live columns = [
    data_table.column("shelter", "To", sortable: false),
    data_table.column("people", "People", sortable: false),
    data_table.column("first", "First leaves", sortable: false),
    data_table.column("last", "Last leaves", sortable: false),
  ]
  live table = data_table.table(@rows, row => "{row.shelter}", @columns)

  if @rows.is_empty() {
    <p class="nobody">"Nobody leaves."</p>
  } else {
    <div class="destinations">
      <data_table.Table table={@table} label="Where its people go" cards={false}>
        view cell(row, field) {
          match field {
            "shelter" => "{session.drill.island.sites[row.shelter].name}"
            "people" => "{row.people.with_commas()}"
            "first" => "{time_of_day(row.first)}"
            else => "{time_of_day(row.last)}"
          }
        }
      </data_table.Table>
    </div>
  }
}
