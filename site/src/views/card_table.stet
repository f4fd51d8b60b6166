// A table of every card, as its scans show it.
import fields
import extra/data_table
import ../clock { minute, minutes_text, time_text, whole_minutes }
import ../ledger { Entry }
import ../scan { CardId, Place }
import ../session
import ../trip { Leg, Trip }

data CardRow { card: CardId, part: Text, status: Text, place: Text, scanned: Text, trip: Int? }
CardRow is fields.Fields

// A bar this long fills its cell.
const longest_bar = 70 * minute

fn row_for(entry: Entry, now: Int) -> CardRow {
  claim (result.status == "Overdue") == entry.is_suspect(now)

  CardRow {
    card: entry.last.card,
    part: entry.last.part.label,
    status: status_of(entry, now),
    place: entry.last.place.label,
    scanned: time_text(entry.last.time),
    trip: entry.last_trip.map(trip => whole_minutes(trip.seconds())),
  }
}

fn status_of(entry: Entry, now: Int) -> Text {
  match (entry.presumed_place(now), entry.is_retiring) {
    (:retired, _) => "Retired"
    (:lost, true) => "Written off"
    (:lost, false) => "Overdue"
    (_, true) => "Retiring"
    (_, false) => "Circulating"
  }
}

pub view CardTable() {
  live rows = session.shift.ledger.entries.map(entry => row_for(entry, session.shift.now()))
  live columns = [
    data_table.column("card", "Card", width: 90, cell_class: "from-start"),
    data_table.column("part", "Part", filter: true, width: 140),
    data_table.column("status", "Status", filter: true, width: 120),
    data_table.column("place", "Last scan", width: 170),
    data_table.column("scanned", "Time", width: 80),
    data_table.column("trip", "Last round trip", width: 460, cell_class: "from-start"),
  ]
  live table = data_table.table(@rows, row => "{row.card}", @columns, is_paged: false)

  <div class="above">
    <data_table.Filter table={@table} field="part"/>
    <data_table.Filter table={@table} field="status"/>
    <p class="legend">
      for place in [Place.post, :pouch, :store, :dock, :train, :runner] {
        <span class="leg-{place.name}">{place.label}</span>
      }
    </p>
  </div>
  <data_table.Table table={@table} label="Cards" cards={false} style.max-height="26rem">
    view cell(row, field) {
      entry = session.shift.ledger.entries.get(row.card) else return
      match field {
        "card" => <b class="ticket part-{entry.last.part.name}" data-card={entry.name()}>
          {entry.name()}
        </b>
        "status" => <span class.danger={row.status == "Overdue"}>{row.status}</span>
        "trip" => if entry.last_trip is some(trip) { <TripBar trip={trip}/> } else { "None yet" }
        else => "{@table.cell_text(row, field)}"
      }
    }
  </data_table.Table>
}

fn describe(leg: Leg) -> Text {
  "{leg.place.label}: {(F64(leg.seconds) / F64(minute)).to_fixed(1)} min"
}

view TripBar(trip: Trip) {
  tip = trip.legs().map(describe).join(" · ")

  <div class="trip">
    <span>{minutes_text(trip.seconds())}</span>
    <div class="legs" role="img" aria-label={tip} tabindex="0" data-tip={tip}>
      for i, leg in trip.legs() key i {
        <i
          class="leg-{leg.place.name}"
          style.width="{100.0 * F64(leg.seconds) / F64(longest_bar)}%"
        ></i>
      }
    </div>
  </div>
}
