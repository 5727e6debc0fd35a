// The beekeeper's books, with each hive's totals since the world began.
import fields
import extra/data_table
import widgets/dialog
import ./report { HiveReport }

data Entry {
  name: Text,
  honey: Int,
  fed: Int,
  drops_lost: Int,
  drops_looted: Int,
  robbers_admitted: Int,
  robbers_slipped_in: Int,
  sisters_refused: Int,
}

Entry is fields.Fields

fn entry_for(hive: HiveReport) -> Entry {
  Entry {
    name: hive.name,
    honey: hive.honey,
    fed: hive.fed,
    drops_lost: hive.tally.drops_lost,
    drops_looted: hive.tally.drops_looted,
    robbers_admitted: hive.tally.robbers_admitted,
    robbers_slipped_in: hive.tally.robbers_slipped_in,
    sisters_refused: hive.tally.sisters_refused,
  }
}

pub view Books(hives: List<HiveReport>, on.close) {
  live columns = [
    data_table.column("name", "Hive", width: 90),
    data_table.column("honey", "Honey", width: 85, numeric: true),
    data_table.column("fed", "Fed to it", width: 95, numeric: true),
    data_table.column("drops_lost", "Stolen from it", width: 130, numeric: true),
    data_table.column("drops_looted", "Stolen by it", width: 115, numeric: true),
    data_table.column("robbers_admitted", "Robbers let in", width: 130, numeric: true),
    data_table.column("robbers_slipped_in", "Robbers slipped in", width: 160, numeric: true),
    data_table.column("sisters_refused", "Sisters refused", width: 135, numeric: true),
  ]

  live table =
    data_table.table(hives.map(entry_for), entry => entry.name, @columns, is_paged: false)

  <dialog.Dialog class="books" aria-label="The books" on.close={on.close()}>
    <h2>"The books"</h2>
    <data_table.Table table={@table} label="Totals for each hive"/>
    <p class="balance">
      "The hives have lost {hives.sum(hive => hive.tally.drops_lost).with_noun("drop")} to robbers, "
      "and stolen {hives.sum(hive => hive.tally.drops_looted).with_commas()} from each other."
    </p>
    <footer><button on.click={on.close()}>"Done"</button></footer>
  </dialog.Dialog>
}
