// Each new address's allowance for today, and each provider's share of it.
import fields
import extra/data_table
import ../keeper
import ../rules/cast { Address, Provider }
import ../rules/warmup { Warmup }

data Row { address: Address }
Row is fields.Fields

pub view WarmupTable() {
  live providers =
    Provider.all.map(each => data_table.column(each.name, each.label, has_data: false))
  live columns = [
    data_table.column("address", "Address", sortable: false),
    data_table.column("total", "Allowance today", has_data: false),
  ]
  live rows = Address.all.filter(address => address.is_new).map(address => Row { address })
  live table = data_table.table(@rows, row => row.address.name, @columns + @providers)

  <data_table.Table table={@table} label="New addresses">
    view cell(row, field) {
      if Provider.from_name(field) is some(provider) {
        <Share warmup={keeper.played.week.lane(provider).gate.warmup(row.address)}/>
      } else if field == "total" {
        <Usage
          used={keeper.played.week.allowance_used(row.address)}
          limit={keeper.played.week.allowance(row.address)}
          note={users_of(row.address)}
        />
      } else {
        <strong>{row.address.label}</strong>
      }
    }
  </data_table.Table>
}

fn users_of(address: Address) -> Text {
  match keeper.played.week.plan.senders_on(address) {
    [] => "Spare"
    [only] => only.label
    several => "{several.size} customers"
  }
}

view Share(warmup: Warmup) {
  <Usage
    used={warmup.used}
    limit={warmup.share()}
    note="{warmup.next_share().with_commas()} earned for tomorrow"
  />
}

view Usage(used: Int, limit: Int, note: Str) {
  <div class="usage">
    <p>"{used.with_commas()} of {limit.with_commas()}"</p>
    <progress aria-hidden="true" max={limit} value={used}></progress>
    <p class="hint">{note}</p>
  </div>
}
