// Friday evening: how the week went, and what was hidden while it ran.
import fields
import extra/data_table
import ../desk
import ../keeper
import ../rules/campaigns { Campaign, Stream }
import ../rules/cast { Sender }
import ../rules/clock { Tick }
import ../rules/outcome { Outcome, Report }
import ../rules/plan { Plan }
import ../rules/week { Decision, Week }
import ./opinions { Opinions }
import ./orders
import ./wording { percent }

data Row {
  who: Text,
  on_time: Text,
  receipts: Text,
  delivered: Text,
  unwanted: Text,
  complaints: Text,
}

Row is fields.Fields

type DiaryLine { at: Int, words: Text, is_launch: Bool }

pub view Debrief(report: Report) {
  (hers, book, nobody) = (report.hers, report.by_the_book, report.nobody)

  <section class="panel debrief">
    <header>
      <div>
        <h2 tabindex="-1" autofocus>"{score(hers)}% of the wanted mail arrived within an hour"</h2>
        <p class="verdict">{verdict(score(hers), score(book), score(nobody))}</p>
      </div>
      <button class="primary" on.click={desk.open(:new_week)}>"Play again"</button>
    </header>
    <div>
      <Comparison
        rows={[row_for("You", hers), row_for("By the book", book), row_for("Nobody", nobody)]}
      />
      <p class="hint">
        "The book looks once an hour, pauses each campaign that's caught, and isolates its sender's bulk mail."
      </p>
    </div>
    <Diary bought={report.bought}/>
    <Opinions lines={report.opinions}/>
  </section>
}

fn score(judged: Outcome) -> Int { judged.on_time * 100 / judged.wanted }

fn verdict(hers: Int, book: Int, nobody: Int) -> Text {
  if hers > book { return "You beat the book." }
  if hers == book { return "You matched the book. Can you beat it?" }
  if hers > nobody {
    "You helped, though the book did better."
  } else {
    "An empty desk would have done at least as well."
  }
}

fn row_for(who: Str, judged: Outcome) -> Row {
  Row {
    who,
    on_time: percent(judged.on_time, judged.wanted),
    receipts: percent(judged.receipts_on_time, judged.receipts),
    delivered: percent(judged.delivered, judged.wanted),
    unwanted: judged.unwanted_delivered.with_commas(),
    complaints: judged.complaints.with_commas(),
  }
}

view Comparison(rows: List<Row>) {
  live columns = [
    data_table.column("who", "At the desk", sortable: false),
    data_table.column("on_time", "Wanted, on time", sortable: false, numeric: true),
    data_table.column("receipts", "Receipts, on time", sortable: false, numeric: true),
    data_table.column("delivered", "Wanted, at all", sortable: false, numeric: true),
    data_table.column("unwanted", "Unwanted", sortable: false, numeric: true),
    data_table.column("complaints", "Complaints", sortable: false, numeric: true),
  ]
  live table = data_table.table(rows, row => row.who, @columns)

  <data_table.Table table={@table} label="Mail delivered"/>
}

fn diary(played: Week, bought: [Campaign]) -> List<DiaryLine> {
  var lines = without_idle_moves(played.decisions)
    .map(each => DiaryLine { at: each.at, words: orders.describe(each.order), is_launch: false })

  for campaign in bought {
    words = "{campaign.sender.label} launched “{campaign.title}” to a bought list."
    lines.push(DiaryLine { at: played.schedule.start_of(campaign), words, is_launch: true })
  }

  // A quarter hour's launches have happened by the time that she sees it.
  lines.sorted_by(line => (line.at, not line.is_launch))
}

// Her orders, less the moves that never carried mail. Of a stream's moves in one quarter hour,
// that leaves the last, unless it's back to where they began.
fn without_idle_moves(decisions: [Decision]) -> List<Decision> {
  var last_move = Map<(Tick, Sender, Stream), Int>()
  for i, decision in decisions {
    if decision.order is :move(sender, stream, _) { last_move[(decision.at, sender, stream)] = i }
  }

  var kept = List<Decision>(), so_far = Plan()
  for i, decision in decisions {
    if decision.order is :move(sender, stream, _)
        and last_move.get((decision.at, sender, stream)) != i {
      continue
    }

    if decision.order is :resend(_) or so_far.apply(decision.order) { kept.push(decision) }
  }

  kept
}

view Diary(bought: List<Campaign>) {
  <div>
    <h3>"What really happened"</h3>
    <ol class="diary">
      for i, line in diary(keeper.played.week, bought) key i {
        <li class.launch={line.is_launch}><time>{clock.label(line.at)}</time> " {line.words}"</li>
      }
    </ol>
  </div>
}
