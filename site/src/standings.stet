// How everyone in a party stands, as the verdict and the first screen show it.
import fields
import extra/data_table

import ./party { Party }

pub fn headline(party: Party) -> Text {
  if party.player_up() != 0 { return "Round {party.round()} so far" }
  round = party.round() - 1
  if not party.has_company() { return "After {round.with_noun("turn", "turns")}" }
  leaders = party.standings().filter(row => row.place == 1).map(row => party.names[row.player])
  "{leaders.join(" and ")} {if leaders.size == 1 { "leads" } else { "tie" }} after round {round}"
}

data Row { place: Text, name: Text, latest: Text, best: Text, catches: Text }
Row is fields.Fields

fn figure(score: Int?) -> Text {
  if score is some(number) { "{number}" } else { "–" }
}

pub view Standings(party: Party) {
  live rows = party.standings().map(standing => Row {
    place: figure(standing.best.map(_ => standing.place)),
    name: party.names[standing.player],
    latest: figure(standing.latest),
    best: figure(standing.best),
    catches: "{party.catches_by(standing.player)}",
  })

  live columns = [
    data_table.column("place", "Place", sortable: false),
    data_table.column("name", "Player", sortable: false),
    data_table.column("latest", "Latest", sortable: false, numeric: true),
    data_table.column("best", "Best", sortable: false, numeric: true),
    data_table.column("catches", "Catches", sortable: false, numeric: true),
  ].filter(column => party.friends_shout or column.field != "catches")
  live table = data_table.table(@rows, row => row.name, @columns)

  <div class.has-catches={party.friends_shout}>
    <data_table.Table table={@table} label="Standings" cards={false}/>
  </div>
  if @table.page_count > 1 { <data_table.Footer table={@table}/> }
}
