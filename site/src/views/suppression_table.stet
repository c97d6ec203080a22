// The recipients who get no more mail from a sender, and the mail that each objected to.
import fields
import extra/data_table { DataTable }
import ../keeper
import ../rules/cast { Provider }
import ../rules/clock
import ../rules/gate { Suppression }

const first_names: List<Text> = [
  "ada", "bram", "cleo", "dev", "edie", "femi", "gus", "hana", "ivo", "juno", "kofi",
]

data Row {
  recipient: Text,
  customer: Text,
  reason: Text,
  since: Int,
  campaign: Text,
  address: Text,
  sent_at: Int,
}

Row is fields.Fields

pub view SuppressionTable() {
  live columns = [
    data_table.column("recipient", "Recipient"),
    data_table.column("customer", "Customer", filter: true),
    data_table.column("reason", "Reason", filter: true),
    data_table.column("campaign", "Campaign"),
    data_table.column("address", "Address"),
    data_table.column("sent_at", "Mail sent", searchable: false),
    data_table.column("since", "Suppressed", searchable: false),
  ]
  live rows = keeper.played.week.lanes.flat_map(
    lane => lane.gate.suppressed.values().map(each => row_for(lane.provider, each))
  )
  live table = data_table.table(
    @rows,
    row => "{row.recipient} {row.customer}",
    @columns,
    default_sort: "-since",
  )

  <DataTable table={@table} label="Suppressed recipients">
    view cell(row, field) {
      match field {
        "sent_at" => "{clock.label(row.sent_at)}"
        "since" => "{clock.label(row.since)}"
        else => "{@table.cell_text(row, field)}"
      }
    }
  </DataTable>
}

fn row_for(provider: Provider, suppression: Suppression) -> Row {
  message = suppression.cause.message
  Row {
    recipient: email_address(provider, message.alias()),
    customer: message.campaign.sender.label,
    reason: match suppression.reason {
      :bounce => "Bounced"
      :complaint => "Complained"
    },
    since: suppression.since,
    campaign: message.campaign.title,
    address: suppression.cause.address.label,
    sent_at: suppression.cause.sent_at,
  }
}

// Each alias gets a different one.
fn email_address(provider: Provider, alias: Int) -> Text {
  "{first_names[alias % first_names.size]}{alias / first_names.size}@{provider.name}.example"
}

expect email_address(:yonder, 24) == "cleo2@yonder.example"
