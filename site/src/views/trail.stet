// A timeline that joins each complaint to the mail that earned it, hours before.
import ../desk
import ../keeper
import ../rules/books { Entry }
import ../rules/cast { Address, Sender }
import ../rules/clock
import ../rules/mail { Complaint }
import ./pictures

const left = 36

// An hour's label reaches this far to each side of its line.
const half_label = 30

live tick_width = (pictures.width - left) / clock.ticks_per_day
live hour_width = @tick_width * clock.ticks_per_hour
live right = left + 24 * @hour_width

// Mail is stacked up from one line, and complaints hang down from the other.
const sent_y = 84
const arrived_y = 170
const tallest_mail = 64.0
const tallest_complaints = 40.0

// One customer's part of an hour's bar. `below` is the count of those stacked before it.
type Block { hour: Int, sender: Sender, below: Int, count: Int }

pub view TrailPanel() {
  var only: Address? = none

  <section class="panel">
    <header>
      <h2>"Where the complaints came from"</h2>
      <select aria-label="Address to trace" value={edit @only}>
        <option value="">"All addresses"</option>
        for address in Address.all { <option value={address.name}>{address.label}</option> }
      </select>
    </header>
    <Trail
      entries={desk.recent.filter(entry => @only is none or @only == entry.address)}
      complaints={desk.complaints.filter(each => @only is none or @only == each.about.address)}
    />
  </section>
}

pub view Trail(entries: List<Entry>, complaints: List<Complaint>) {
  live sent = stack(entries.map(entry => (entry.hour, entry.campaign.sender, entry.tally.accepted)))
  live arrived = stack(complaints.map(each => (clock.hour_of(each.arrived_at), each.sender(), 1)))

  <div class="picture">
    <p class="caption">"Mail accepted, up to {tallest(@sent).with_commas()} an hour"</p>
    <svg
      class="trail"
      class.narrow={pictures.is_narrow}
      viewBox="0 16 {@right + max(half_label - @hour_width, 0)} 218"
      role="img"
      aria-label="{complaints.size.with_noun("complaint", "complaints")}, each joined to the time that its mail was sent"
    >
      <HourMarks/>
      <g class="sent" transform="translate(0 {sent_y}) scale(1 -1)">
        <Bars blocks={@sent} height={tallest_mail}/>
      </g>
      <g class="arrived" transform="translate(0 {arrived_y})">
        <Bars blocks={@arrived} height={tallest_complaints}/>
      </g>
      for i, complaint in complaints key i { <Thread complaint={complaint}/> }
    </svg>
    <p class="caption">
      if complaints.is_empty() {
        "No complaints about that mail"
      } else {
        "Complaints about that mail, up to {tallest(@arrived)} an hour"
      }
    </p>
  </div>
}

fn stack(counts: [(Int, Sender, Int)]) -> List<Block> {
  var sums = Map<(Int, Sender), Int>(), heights = Map<Int, Int>(), blocks = List<Block>()
  for (hour, sender, count) in counts { sums.get_or_insert((hour, sender), 0) += count }
  for sender in Sender.all {
    for (hour, whose), count in sums {
      if whose != sender or count == 0 { continue }
      edit below = heights.get_or_insert(hour, 0)
      blocks.push(Block { hour, sender, below, count })
      below += count
    }
  }

  blocks
}

fn tallest(blocks: [Block]) -> Int { blocks.map(block => block.below + block.count).max() else 0 }

fn x_of(tick: Int) -> Int {
  left + tick * @tick_width - keeper.played.week.first_recent_hour() * @hour_width
}

view HourMarks() {
  hours_apart = if 3 * @hour_width < 2 * half_label { 6 } else { 3 }

  for hour in keeper.played.week.first_recent_hour()..=clock.hour_of(keeper.played.week.now) {
    if hour % hours_apart != 0 { continue }
    tick = hour * clock.ticks_per_hour
    <line x1={x_of(tick)} x2={x_of(tick)} y1="18" y2="216"/>
    <text class="hour" x={x_of(tick)} y="229" text-anchor="middle">
      if hour % 24 == 0 { {clock.label(tick)} } else { {clock.time_of_day(tick)} }
    </text>
  }
  for y in [sent_y, arrived_y] {
    <line class="axis" x1={left} x2={@right} y1={y} y2={y}/>
  }
}

view Bars(blocks: List<Block>, height: F64) {
  // The floor keeps one or two complaints from looking like a flood.
  scale = height / F64(max(tallest(blocks), 8))

  for i, block in blocks key i {
    <rect
      class="sender-{block.sender.name}"
      x={x_of(block.hour * clock.ticks_per_hour) + 1}
      y={F64(block.below) * scale}
      width={@hour_width - 2}
      height={F64(block.count) * scale}
    />
  }
}

view Thread(complaint: Complaint) {
  from = x_of(complaint.about.sent_at) + @tick_width / 2
  to = x_of(complaint.arrived_at) + @tick_width / 2
  middle = (sent_y + arrived_y) / 2

  <path
    class="thread sender-{complaint.sender().name}"
    d="M{from} {sent_y} C{from} {middle} {to} {middle} {to} {arrived_y}"
  />
}
