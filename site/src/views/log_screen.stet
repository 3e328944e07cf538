// Every roll that has been through the tank.
import browser
import locale
import extra/data_table { DataTable, column }
import widgets/dialog
import ../rules/log
import ../rules/time_table { side }
import ../rules/times
import ../state/saved
import ../state/timer
import ./drift_graph { DriftGraph }
import ./film_strip { FilmStrip }
import ./note_field { NoteField }

pub view LogScreen() {
  var opened: Size? = none
  live entries = log.entries(saved.room)
  live columns = [
    column("number", "No."),
    column("film", "Film", cell_class: "wrap", also_shows: ["note"]),
    column("began", "Date"),
    column("rolls", "Rolls"),
    column("temperature", "Temperature", sortable: false),
    column("developed", "Developed", sortable: false),
    column("bottles", "Bottles", sortable: false, cell_class: "wrap"),
    column("remarks", "Remarks", cell_class: "wrap"),
  ]
  live rows =
    data_table.table(@entries, entry => "{entry.number}", @columns, default_sort: "-number")

  <div class="screen">
    <header>
      <hgroup>
        <h2>"The log"</h2>
        <p>"{@entries.sum(entry => entry.rolls).with_noun("roll", "rolls")} so far"</p>
      </hgroup>
      <button disabled={@entries.is_empty()} on.click={download()}>"Download as CSV"</button>
    </header>
    <DataTable
      table={@rows}
      label="Rolls"
      empty="A roll is logged as soon as its first bath is poured."
    >
      view cell(entry, field) {
        match field {
          "film" => {
            <button class="link" on.click={@opened = entry.number - 1}>{entry.film}</button>
            <div class="muted">{entry.note}</div>
          }
          "began" => "{locale.moment_date(entry.began)}"
          else => "{@rows.cell_text(entry, field)}"
        }
      }
    </DataTable>
    if @opened is some(index) { <RunDetails index={index} on.close={@opened = none}/> }
  </div>
}

fn download() {
  Files.download(File([log.to_csv(saved.room)], "darkroom-log.csv"))
}

view RunDetails(index: Size, on.close) {
  live run = saved.room.runs[index]

  <dialog.Dialog class="details" aria-label="Log entry {index + 1}" on.close={on.close()}>
    <div class="stack">
      <hgroup><h2>{@run.plan.recipe.name}</h2><p>{locale.date_time(@run.began)}</p></hgroup>
      <FilmStrip run={@run} wraps/>
      <DriftGraph run={@run} now={timer.now}/>
      <ol class="row readings" aria-label="Thermometer readings">
        for reading in @run.development.readings() key reading.at {
          <li class="badge" class.danger={reading.fit != :inside}>
            "{saved.scale.show(reading.temperature)} at {times.show_passed(reading.at)}"
            if reading.fit != :inside { ", {side(reading.fit)} the table" }
          </li>
        }
      </ol>
      <NoteField index={index}/>
      <button autofocus on.click={on.close()}>"Close"</button>
    </div>
  </dialog.Dialog>
}
