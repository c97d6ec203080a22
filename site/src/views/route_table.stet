// The pace of every route, with a row for each address and a column for each provider.
import fields
import extra/data_table
import ../desk
import ../keeper
import ../rules/cast { Address, Provider }
import ../rules/clock
import ../rules/lane { Reading }
import ../rules/routes { Route }

data Row { address: Address }
Row is fields.Fields

pub view RouteTable() {
  live providers =
    Provider.all.map(each => data_table.column(each.name, each.label, has_data: false))
  live columns = [data_table.column("address", "Address", sortable: false)] + @providers
  live rows = Address.all.map(address => Row { address })
  live table = data_table.table(@rows, row => row.address.name, @columns)

  <data_table.Table table={@table} label="Routes">
    view cell(row, field) {
      if Provider.from_name(field) is some(provider) {
        <RouteCell route={route_of(row.address, provider)}/>
      } else {
        <strong>{row.address.label}</strong>
      }
    }
  </data_table.Table>
}

fn route_of(address: Address, provider: Provider) -> Route {
  desk.all_routes.first_where(route => route.address == address and route.provider == provider)
    else panic("every address has a route to every provider")
}

view RouteCell(route: Route) {
  live day =
    routes.latest(keeper.played.week.lane(route.provider), route.address, clock.ticks_per_day)

  <div class="cell route-{route.state.name}" id="pace-{route.address.name}-{route.provider.name}">
    <PaceChart readings={@day}/>
    <div>
      <p>"{route.pace_per_hour} an hour"</p>
      <p class="hint">{route.state.label}</p>
      <p class="hint">
        if route.waiting > 0 { "{route.waiting.with_commas()} waiting" }
      </p>
    </div>
  </div>
}

view PaceChart(readings: List<Reading>) {
  top = max(readings.map(reading => Int(reading.pace)).max() else 0, 30)
  points = List.filled_by(readings.size, i => "{i},{30 - readings[i].pace * 28 / top}").join(" ")

  <svg viewBox="0 0 {clock.ticks_per_day} 38" aria-hidden="true">
    <polyline points={points}/>
    for i, reading in readings key i {
      if reading.replies.refused > 0 {
        <rect class="route-backing_off" x={i} y="33" width="1" height="5"/>
      }
    }
  </svg>
}
