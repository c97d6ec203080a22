// The opinions that the providers kept to themselves, with a chart for each address that was used.
import ../keeper
import ../rules/cast { Address, Provider }
import ../rules/clock
import ../rules/outcome { OpinionLine }

pub view Opinions(lines: List<OpinionLine>) {
  live entries = keeper.played.week.entries_since(0)

  <div class="opinions">
    <div class="row">
      <h3>"What the providers thought of each address, from 0 to 100"</h3>
      <ul class="legend">
        for provider in Provider.all { <li class="provider-{provider.name}">{provider.label}</li> }
      </ul>
    </div>
    <div class="charts">
      for address in Address.all {
        if @entries.any(entry => entry.address == address) {
          <OpinionChart address={address} lines={lines.filter(line => line.address == address)}/>
        }
      }
    </div>
  </div>
}

// A tick is one unit wide, and a point of opinion is two units high.
view OpinionChart(address: Address, lines: List<OpinionLine>) {
  <figure id="opinions-{address.name}">
    <figcaption>{address.label}</figcaption>
    <svg
      viewBox="-36 -10 {clock.shift_end + 40} 236"
      role="img"
      aria-label="Opinions of {address.label} over the week"
    >
      for level in [0, 50, 100] {
        <line x2={clock.shift_end} y1={y_of(level)} y2={y_of(level)}/>
        <text x="-6" y={y_of(level) + 5} text-anchor="end">"{level}"</text>
      }
      for day in 0..=clock.day_of(clock.shift_end) {
        x = day * clock.ticks_per_day
        <line x1={x} x2={x} y2="220"/>
        <text x={x + 6} y="220">{clock.day_name(day)}</text>
      }
      for line in lines key line.provider {
        <polyline class="provider-{line.provider.name}" points={points(line.opinions)}/>
      }
    </svg>
  </figure>
}

fn y_of(opinion: Int) -> Int { 200 - 2 * opinion }

fn points(opinions: [Int]) -> Text {
  List.filled_by(opinions.size, i => "{i + 1},{y_of(opinions[i])}").join(" ")
}
