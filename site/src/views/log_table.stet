import extra/data_table { Table, column }
import ../draw/color { tag_color }
import ../rules/beluga { Beluga }
import ../rules/log { Entry }

// A press on a name chooses that beluga, and a second press lets it go.
pub view LogTable(entries: List<Entry>, edit chosen: Beluga?) {
  live columns = [
    column("beluga", "Beluga"),
    column("outcome", "Outcome"),
    column("swims", "Swims", numeric: true),
    column("meters", "Distance", numeric: true),
    column("least_breath", "Least breath left", numeric: true),
  ]
  live table = data_table.table(entries, entry => entry.beluga.name, @columns, is_paged: false)

  <Table table={@table} label="Each beluga's day">
    view cell(entry, field) {
      match field {
        "beluga" => <Name beluga={entry.beluga} chosen={edit @chosen}/>
        "outcome" => <Outcome entry={entry}/>
        "meters" => "{entry.meters} m"
        "least_breath" => "{entry.least_breath.to_fixed(1)} s"
        else => "{@table.cell_text(entry, field)}"
      }
    }
  </Table>
}

view Outcome(entry: Entry) {
  <div>
    <div>{entry.outcome}</div>
    if entry.reason is some(reason) { <small class="reason muted">{reason}</small> }
  </div>
}

view Name(beluga: Beluga, edit chosen: Beluga?) {
  <button
    class="link"
    style.color={tag_color(beluga)}
    aria-pressed={@chosen == beluga}
    data-tip="Single out this route"
    on.click={@chosen = if @chosen == beluga { none } else { beluga }}
  >
    {beluga.title}
  </button>
}
