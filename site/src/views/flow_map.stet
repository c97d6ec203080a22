// The mail on its way from the customers, through the addresses, to the providers.
import ../desk
import ../rules/cast { Address, Provider, Sender }
import ../rules/routes { Route }

const width = 900
const height = 352.0

// The left edge of each column of boxes, and their width.
const sender_left = 1
const address_left = 290
const provider_left = 709
const sender_width = 170
const provider_width = 190
const address_width = 220

pub view FlowMap() {
  <section class="panel">
    <header>
      <h2>"Mail in the last hour"</h2>
      <ul class="legend">
        <li class="route-steady">"Flowing"</li>
        <li class="route-backing_off">"Refused, backing off"</li>
        <li class="route-spent">"Allowance spent"</li>
        <li class="receipts">"Receipts, sent apart"</li>
      </ul>
    </header>
    <div class="wide-picture">
      <svg
        id="flow"
        viewBox="0 0 {width} {height}"
        class.running={desk.is_running}
        role="group"
        aria-label="Customers, addresses and providers"
      >
        for sender in Sender.all { <SenderBox sender={sender}/> }
        for i, route in desk.all_routes key i {
          if route.state != :idle { <RouteLine route={route}/> }
        }
        for address in Address.all { <AddressBox address={address}/> }
        for provider in Provider.all { <ProviderBox provider={provider}/> }
      </svg>
    </div>
  </section>
}

// The middle of one row, in a column of `rows`.
fn row_y(row: Int, rows: Int) -> F64 { ((F64(row) + 0.5) * height / F64(rows)).round() }

fn sender_y(sender: Sender) -> F64 { row_y(Int(sender), Sender.all.size) }

fn address_y(address: Address) -> F64 { row_y(Int(address), Address.all.size) }

fn provider_y(provider: Provider) -> F64 { row_y(Int(provider), Provider.all.size) }

// Spreads the lines that meet a box along its edge.
fn fan(line: Int, lines: Int) -> F64 { (F64(line) - F64(lines - 1) / 2.0) * 9.0 }

view Line(x1: Int, y1: F64, x2: Int, y2: F64, thickness: F64) {
  middle = (x1 + x2) / 2

  <path
    class="pipe"
    d="M{x1} {y1} C{middle} {y1} {middle} {y2} {x2} {y2}"
    stroke-width={thickness}
  />
  <path class="letters" d="M{x1} {y1} C{middle} {y1} {middle} {y2} {x2} {y2}"/>
}

view RouteLine(route: Route) {
  <g class="route route-{route.state.name}" data-route="{route.address.name}-{route.provider.name}">
    <Line
      x1={address_left + address_width}
      y1={address_y(route.address) + fan(Int(route.provider), Provider.all.size)}
      x2={provider_left}
      y2={provider_y(route.provider) + fan(Int(route.address), Address.all.size)}
      thickness={2.0 + F64(route.last_hour.attempts()).sqrt() / 2.0}
    />
  </g>
}

view SenderLine(sender: Sender, address: Address) {
  neighbors = desk.week.plan.senders_on(address)
  above = neighbors.count(other => Int(other) < Int(sender))

  <Line
    x1={sender_left + sender_width}
    y1={sender_y(sender)}
    x2={address_left}
    y2={address_y(address) + fan(above, neighbors.size) * 0.6}
    thickness={4.0}
  />
}

view SenderBox(sender: Sender) {
  live bulk = desk.week.plan.address_of(sender, :bulk)
  live receipts = desk.week.plan.address_of(sender, :receipts)

  y = sender_y(sender)

  <g
    class="sender sender-{sender.name}"
    role="button"
    tabindex="0"
    aria-label="Open the file on {sender.label}"
    on.click={desk.open(:file(sender))}
    on.keydown.enter.prevent={desk.open(:file(sender))}
    on.keydown.space.prevent={desk.open(:file(sender))}
  >
    <SenderLine sender={sender} address={@bulk}/>
    if @receipts != @bulk {
      <g class="receipts"><SenderLine sender={sender} address={@receipts}/></g>
    }
    <rect x={sender_left} y={y - 16.0} width={sender_width} height="32" rx="16"/>
    <circle cx={sender_left + 17} cy={y} r="5"/>
    <text x={sender_left + 30} y={y + 4.5}>{sender.label}</text>
  </g>
}

view AddressBox(address: Address) {
  live waiting = routes.waiting_on(address, desk.all_routes)

  <g
    id="address-{address.name}"
    class="address"
    class.unused={desk.week.plan.senders_on(address).is_empty()}
    transform="translate({address_left} {address_y(address)})"
  >
    <rect y="-24" width={address_width} height="48" rx="8"/>
    <text class="name" x="10" y="-4">
      {address.label} <tspan class="small" dx="6">{address.number}</tspan>
    </text>
    <text class="small usage" x="10" y="14">
      if address.is_new {
        "New: {desk.week.allowance_used(address).with_commas()}/{desk.week.allowance(address).with_commas()}"
      } else {
        "Established"
      }
    </text>
    if @waiting > 0 {
      <text class="small waiting" x={address_width - 8} y="14" text-anchor="end">
        "{@waiting.with_commas()} waiting"
      </text>
    }
  </g>
}

view ProviderBox(provider: Provider) {
  live arriving =
    desk.all_routes.filter(route => route.provider == provider).map(route => route.last_hour)

  <g class="provider" transform="translate({provider_left} {provider_y(provider)})">
    <rect y="-34" width={provider_width} height="68" rx="8"/>
    <text class="name" x="14" y="-12">{provider.label}</text>
    <text class="small" x="14" y="6">
      "{@arriving.sum(tally => tally.accepted).with_commas()} accepted"
    </text>
    <text class="small" x="14" y="22">
      "{@arriving.sum(tally => tally.refused)} refused, {@arriving.sum(tally => tally.bounced)} bounced"
    </text>
  </g>
}
