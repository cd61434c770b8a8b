// Every lot in the collection, to search, sort and download.
import browser
import icons { Icon }
import extra/data_table { column }
import ../desk
import ../report/lot_rows { LotRow, as_spreadsheet, lot_rows }
import ../report/report { Report }
import ../rules/money { pounds }
import ./owner { OwnerTag }
import ./pin_sheet { PinButton }
import ./revalue_dialog { RevalueDialog }

pub view LotTable(report: Report) {
  var is_revaluing = false
  live rows = lot_rows(report)
  live columns = [
    column("set", "Set"),
    column("name", "Lot", cell_class: "wrap"),
    column("condition", "Condition"),
    column("value", "Value"),
    column("owner", "Goes to", filter: true),
    column("reason", "Why", sortable: false, cell_class: "wrap"),
    data_table.actions_column("Pin", width: 84),
    column("handed_out", "Handed out", filter: true),
  ]
  live table = data_table.table(@rows, row => "{row.position}", @columns)

  <section class="panel" aria-label="Every lot">
    <data_table.Toolbar table={@table}>
      <button on.click={@is_revaluing = true}><Icon name={icons.percent}/>"Revalue"</button>
      <button
        disabled={desk.is_dividing}
        on.click={Files.download(File([as_spreadsheet(@rows)], "division.csv"))}
      >
        <Icon name={icons.download}/>"Download all"
      </button>
    </data_table.Toolbar>
    <data_table.Table table={@table} label="Lots" class="lots">
      view cell(row, field) {
        match field {
          "value" => "{pounds(row.value.units)}"
          "owner" => <OwnerTag club={report.club()} owner={report.division().owners[row.position]}/>
          "actions" => <PinButton club={report.club()} lot={report.club().lots[row.position]}/>
          else => "{@table.cell_text(row, field)}"
        }
      }
    </data_table.Table>
    <data_table.Footer table={@table}/>
  </section>
  if @is_revaluing { <RevalueDialog on.close={@is_revaluing = false}/> }
}
