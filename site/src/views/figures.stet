// The totals for all the mail of the last 24 hours.
import ../desk
import ../keeper
import ../rules/books
import ../rules/late
import ./wording { percent }

pub view Figures() {
  live all = books.total(desk.recent, _ => true)
  live queued = keeper.played.week.count_queued(_ => true)
  live paused =
    keeper.played.week.count_queued(campaign => keeper.played.week.plan.is_paused(campaign))
  live overdue = late.receipts(keeper.played.week)

  <dl class="figures" aria-label="The last 24 hours">
    <Figure
      label="Accepted, 24 h"
      count={@all.accepted}
      note="{percent(@all.on_time, @all.accepted)} within an hour"
    />
    <Figure
      label="Waiting now"
      count={@queued - @paused}
      note="and {@paused.with_commas()} paused"
    />
    <Figure label="Refused, 24 h" count={@all.refused} note="retried for up to a day"/>
    <Figure label="Bounced, 24 h" count={@all.bounced} note="never tried again"/>
    <Figure label="Complaints" count={@all.complaints} note="so far, about this mail"/>
    <Figure
      label="Dropped, 24 h"
      count={@all.suppressed + @all.expired}
      note="{@all.suppressed.with_commas()} suppressed, {@all.expired.with_commas()} expired"
    />
    <Figure
      label="Late receipts"
      count={@overdue.count}
      note={@overdue.worst.map(address => "most on {address.label}") else "none over an hour"}
    />
  </dl>
}

view Figure(label: Str, count: Int, note: Str) {
  <div>
    <dt>{label}</dt>
    <dd class="count">{count.with_commas()}</dd>
    <dd class="note">{note}</dd>
  </div>
}
