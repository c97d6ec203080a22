// The ranking of customers, with the likeliest to be spoiling an address at the top.
import ../desk
import ../keeper
import ../rules/campaigns
import ../rules/cast { Sender }
import ../rules/evidence
import ../rules/ranking { Standing }
import ./badges { VerdictBadge }
import ./orders { IsolateButton }
import ./wording

// The rate that fills a bar, which is 2%.
const full_bar = 200

pub view Suspects() {
  <section class="panel suspects">
    <header>
      <h2>"Who is earning the complaints?"</h2>
      <p class="hint">
        "Each one is charged to the mail that it quotes, from the last 24 hours. Fresh mail counts for less, as its complaints are still to come. The mark is the {wording.rate(evidence.tolerated_rate)} limit."
      </p>
    </header>
    <ol>
      for place, standing in desk.standings { <Suspect place={place + 1} standing={standing}/> }
    </ol>
  </section>
}

view Suspect(place: Int, standing: Standing) {
  (sender, found) = (standing.sender, standing.evidence)
  paused =
    campaigns.of_sender(sender).count(campaign => keeper.played.week.plan.is_paused(campaign))

  <li class="sender-{sender.name}" class.spoiling={found.verdict() == :spoiling}>
    <span class="place">"{place}"</span>
    <div class="who">
      <button class="link dotted" on.click={desk.open(:file(sender))}>{sender.label}</button>
      <VerdictBadge found={found}/>
      if paused > 0 { <span class="badge">"{paused} paused"</span> }
    </div>
    <strong class="rate">{wording.rate(found.rate())}</strong>
    <div class="detail">
      <div class="bar">
        <div class="fill" style.width="{bar_percent(found.rate() else 0)}%"></div>
        <div class="limit" style.left="{bar_percent(evidence.tolerated_rate)}%"></div>
      </div>
      <p class="hint">
        "{placement(sender)} · {found.tally.complaints.with_noun("complaint", "complaints")} · {found.tally.bounced} bounced"
      </p>
    </div>
    <IsolateButton sender={sender}/>
  </li>
}

fn placement(sender: Sender) -> Text {
  plan = keeper.played.week.plan
  (bulk, receipts) = (plan.address_of(sender, :bulk), plan.address_of(sender, :receipts))
  company = if plan.is_alone(sender, :bulk) { "Alone on" } else { "Shares" }
  elsewhere = if receipts == bulk { "" } else { ", receipts from {receipts.label}" }
  "{company} {bulk.label}{elsewhere}"
}

fn bar_percent(rate: Int) -> Int { min(rate, full_bar) * 100 / full_bar }
