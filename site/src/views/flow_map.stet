// The mail on its way from the customers, through the addresses, to the providers.
import ../desk
import ../keeper
import ../rules/cast { Address, Provider, Sender }
import ../rules/routes { Route }
import ./pictures

// The left edge of each column of boxes, and their width.
type Layout {
  height: F64,
  sender_width: Int,
  address_left: Int,
  address_width: Int,
  provider_left: Int,
  provider_width: Int,
}

const sender_left = 1

const full_layout = Layout {
  height: 352.0,
  sender_width: 170,
  address_left: 290,
  address_width: 220,
  provider_left: 709,
  provider_width: 190,
}

// A phone's boxes are narrower and taller, and the lines get whatever room is left.
fn narrow_layout(width: Int) -> Layout {
  Layout {
    height: 444.0,
    sender_width: 82,
    address_left: width / 2 - 56,
    address_width: 102,
    provider_left: width - 87,
    provider_width: 86,
  }
}

live layout = if pictures.is_narrow { narrow_layout(pictures.width) } else { full_layout }

pub view FlowMap() {
  <section class="panel">
    <header>
      <h2>"Mail in the last hour"</h2>
      <ul class="legend">
        <li class="route-steady">"Flowing"</li>
        <li class="route-backing_off">"Refused, backing off"</li>
        <li class="route-spent">"Allowance spent"</li>
        <li class="receipts">"Receipts, sent apart"</li>
      </ul>
    </header>
    <div class="picture">
      <svg
        id="flow"
        viewBox="0 0 {pictures.width} {@layout.height}"
        class.narrow={pictures.is_narrow}
        class.running={desk.is_running}
        role="group"
        aria-label="Customers, addresses and providers"
      >
        for sender in Sender.all { <SenderBox sender={sender}/> }
        for i, route in desk.all_routes key i {
          if route.state != :idle { <RouteLine route={route}/> }
        }
        for address in Address.all { <AddressBox address={address}/> }
        for provider in Provider.all { <ProviderBox provider={provider}/> }
      </svg>
    </div>
  </section>
}

// The middle of one row, in a column of `rows`.
fn row_y(row: Int, rows: Int) -> F64 { ((F64(row) + 0.5) * @layout.height / F64(rows)).round() }

fn sender_y(sender: Sender) -> F64 { row_y(Int(sender), Sender.all.size) }

fn address_y(address: Address) -> F64 { row_y(Int(address), Address.all.size) }

fn provider_y(provider: Provider) -> F64 { row_y(Int(provider), Provider.all.size) }

// Spreads the lines that meet a box along its edge.
fn fan(line: Int, lines: Int) -> F64 { (F64(line) - F64(lines - 1) / 2.0) * 9.0 }

view Line(x1: Int, y1: F64, x2: Int, y2: F64, thickness: F64) {
  // In a phone's narrow gaps, thick curves would all run together.
  middle = (x1 + x2) / 2
  (leaves, arrives) = if pictures.is_narrow { (x1, x2) } else { (middle, middle) }

  <path
    class="pipe"
    d="M{x1} {y1} C{leaves} {y1} {arrives} {y2} {x2} {y2}"
    stroke-width={if pictures.is_narrow { thickness * 0.6 } else { thickness }}
  />
  <path class="letters" d="M{x1} {y1} C{leaves} {y1} {arrives} {y2} {x2} {y2}"/>
}

view RouteLine(route: Route) {
  <g class="route route-{route.state.name}" data-route="{route.address.name}-{route.provider.name}">
    <Line
      x1={@layout.address_left + @layout.address_width}
      y1={address_y(route.address) + fan(Int(route.provider), Provider.all.size)}
      x2={@layout.provider_left}
      y2={provider_y(route.provider) + fan(Int(route.address), Address.all.size)}
      thickness={2.0 + F64(route.last_hour.attempts()).sqrt() / 2.0}
    />
  </g>
}

view SenderLine(sender: Sender, address: Address) {
  neighbors = keeper.played.week.plan.senders_on(address)
  above = neighbors.count(other => Int(other) < Int(sender))

  <Line
    x1={sender_left + @layout.sender_width}
    y1={sender_y(sender)}
    x2={@layout.address_left}
    y2={address_y(address) + fan(above, neighbors.size) * 0.6}
    thickness={4.0}
  />
}

view SenderBox(sender: Sender) {
  live bulk = keeper.played.week.plan.address_of(sender, :bulk)
  live receipts = keeper.played.week.plan.address_of(sender, :receipts)

  y = sender_y(sender)

  <g class="sender sender-{sender.name}" role="presentation" on.click={desk.open(:file(sender))}>
    <SenderLine sender={sender} address={@bulk}/>
    if @receipts != @bulk {
      <g class="receipts"><SenderLine sender={sender} address={@receipts}/></g>
    }
    // The lines are outside the button, or its focus ring would run through other boxes' words.
    <g
      role="button"
      tabindex="0"
      aria-label="Open the file on {sender.label}"
      on.keydown.enter.prevent={desk.open(:file(sender))}
      on.keydown.space.prevent={desk.open(:file(sender))}
    >
      if pictures.is_narrow {
        (first_word, rest) = sender.label.cut(' ')
        <rect x={sender_left} y={y - 21.0} width={@layout.sender_width} height="42" rx="10"/>
        <text x={sender_left + 6} y={y - 3.0}>
          "{first_word} " <tspan x={sender_left + 6} dy="14">{rest else ""}</tspan>
        </text>
      } else {
        <rect x={sender_left} y={y - 16.0} width={@layout.sender_width} height="32" rx="16"/>
        <circle cx={sender_left + 17} cy={y} r="5"/>
        <text x={sender_left + 30} y={y + 4.5}>{sender.label}</text>
      }
    </g>
  </g>
}

view AddressBox(address: Address) {
  live count = routes.waiting_on(address, desk.all_routes)

  waiting = "{@count.with_commas()} waiting"
  usage = if address.is_new {
    "New: {keeper.played.week.allowance_used(address).with_commas()}/{keeper.played.week.allowance(address).with_commas()}"
  } else {
    "Established"
  }

  <g
    id="address-{address.name}"
    class="address"
    class.unused={keeper.played.week.plan.senders_on(address).is_empty()}
    transform="translate({@layout.address_left} {address_y(address)})"
  >
    if pictures.is_narrow {
      <rect y="-33" width={@layout.address_width} height="66" rx="8"/>
      <text class="name" x="6" y="-16">
        {address.label} <tspan class="small" x="6" dy="14">{address.number}</tspan>
      </text>
      <text class="small usage" x="6" y="12">{usage}</text>
      if @count > 0 { <text class="small waiting" x="6" y="26">{waiting}</text> }
    } else {
      <rect y="-24" width={@layout.address_width} height="48" rx="8"/>
      <text class="name" x="10" y="-4">
        {address.label} <tspan class="small" dx="6">{address.number}</tspan>
      </text>
      <text class="small usage" x="10" y="14">{usage}</text>
      if @count > 0 {
        <text class="small waiting" x={@layout.address_width - 8} y="14" text-anchor="end">
          {waiting}
        </text>
      }
    }
  </g>
}

view ProviderBox(provider: Provider) {
  live arriving =
    desk.all_routes.filter(route => route.provider == provider).map(route => route.last_hour)

  accepted = "{@arriving.sum(tally => tally.accepted).with_commas()} accepted"
  refused = "{@arriving.sum(tally => tally.refused)} refused"
  bounced = "{@arriving.sum(tally => tally.bounced)} bounced"

  <g class="provider" transform="translate({@layout.provider_left} {provider_y(provider)})">
    <rect y="-34" width={@layout.provider_width} height="68" rx="8"/>
    if pictures.is_narrow {
      <text class="name" x="6" y="-16">{provider.label}</text>
      <text class="small" x="6" y="-2">{accepted}</text>
      <text class="small" x="6" y="12">{refused}</text>
      <text class="small" x="6" y="26">{bounced}</text>
    } else {
      <text class="name" x="14" y="-12">{provider.label}</text>
      <text class="small" x="14" y="6">{accepted}</text>
      <text class="small" x="14" y="22">"{refused}, {bounced}"</text>
    }
  </g>
}
