// The register of births and departures, with the newest first.
import fields
import extra/data_table { DataTable }
import widgets/dialog
import ../names
import ../rules/calendar
import ../rules/herd { Herd }
import ../rules/register { Entry }
import ../rules/species { Species }

pub data EntryRow { turn: Int, date: Text, family: Text, name: Text, event: Text }
pub EntryRow is fields.Fields

fn row_for(kind: Species, entry: Entry) -> EntryRow {
  mother = entry.mother.map(id => names.of(kind, id))
  EntryRow {
    turn: entry.turn,
    date: "{calendar.date_of(entry.turn)}, year {calendar.year_of(entry.turn)}",
    family: kind.title,
    name: names.of(kind, entry.id),
    event: match (entry.event, mother) {
      (:birth, some(name)) => "Born to {name}"
      (:birth, none) => "Born"
      (:departure, some(name)) => "Left with its mother, {name}"
      (:departure, none) => "Left the reserve"
    },
  }
}

fn account_of(family: Herd) -> Text {
  (born, left) = (register.birth_count(family.entries), register.departure_count(family.entries))
  "{herd.founding_count} at first + {born} born − {left} left"
}

pub view RegisterBook(herds: List<Herd>, on.close) {
  live rows = herds
    .flat_map(family => family.entries.map(entry => row_for(family.species, entry)))
    .sorted_by(row => -row.turn)
  live columns = [
    data_table.column("date", "When", sortable: false),
    data_table.column("family", "Family", filter: true),
    data_table.column("name", "Name"),
    data_table.column("event", "What happened"),
  ]
  live table = data_table.table(@rows, row => "{row.name} {row.event}", @columns)

  <dialog.Dialog class="large" aria-label="Register" on.close={on.close()}>
    <header><h2>"Births and departures"</h2><button on.click={on.close()}>"Close"</button></header>
    <dl class="stats">
      for family in herds key family.species {
        <div>
          <dt>{family.species.title}</dt>
          <dd>{family.head_count()}</dd>
          <dd>{account_of(family)}</dd>
        </div>
      }
    </dl>
    if @rows.is_empty() {
      <p class="empty">"Nothing is written here yet. The first calves are due in March."</p>
    } else {
      <DataTable table={@table} label="Births and departures"/>
    }
  </dialog.Dialog>
}
