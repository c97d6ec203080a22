// Campaigns with their last 24 hours, and a button to pause each. In a customer's file, each can
// also be resent.
import fields
import extra/data_table
import ../desk
import ../keeper
import ../rules/campaigns { Campaign }
import ../rules/evidence { Evidence }
import ./badges { VerdictBadge }
import ./orders { PauseButton, ResendButton }
import ./wording
import ../rules/clock

data Row {
  campaign: Campaign,
  title: Text,
  customer: Text,
  accepted: Int,
  queued: Int,
  bounced: Int,
  complaints: Int,
  rate: Int?,
}

Row is fields.Fields

pub view CampaignTable(listed: List<Campaign>, is_in_file: Bool) {
  live columns = [
    data_table.column("title", "Campaign"),
    data_table.column("customer", "Customer", hidden: is_in_file),
    data_table.column("since", "Started", has_data: false),
    data_table.column("accepted", "Accepted"),
    data_table.column("queued", "In queue"),
    data_table.column("bounced", "Bounced"),
    data_table.column("complaints", "Complaints"),
    data_table.column("rate", "Rate"),
    data_table.column("verdict", "Verdict", has_data: false),
    if is_in_file {
      data_table.actions_column("Resend, pause or resume", width: 200)
    } else {
      data_table.actions_column("Pause or resume", width: 110)
    },
  ]
  live table = data_table.table(
    listed.map(campaign => row_for(campaign)),
    row => row.campaign.name,
    @columns,
    default_sort: "-rate",
  )

  <data_table.Table table={@table} label="Campaigns" class="campaigns">
    view cell(row, field) {
      match field {
        "title" => <span class="marked">
          <span>{row.title}</span>
          if row.campaign.stream() == :receipts {
            " " <span class="badge primary">"Receipts"</span>
          }
        </span>
        "customer" => <span class="dotted sender-{row.campaign.sender.name}">{row.customer}</span>
        "since" => "{clock.label(keeper.played.week.schedule.start_of(row.campaign))}"
        "accepted" => "{row.accepted.with_commas()}"
        "queued" => "{row.queued.with_commas()}"
        "rate" => "{wording.rate(row.rate)}"
        "verdict" => <span class="marked">
          <VerdictBadge found={evidence_on(row.campaign)}/>
          if keeper.played.week.catches.since(row.campaign) is not none {
            " " <span class="badge danger">"Caught"</span>
          }
        </span>
        // This takes the focus when Resend goes, so that a second press can't land on Pause.
        "actions" if is_in_file => <span class="orders" tabindex="-1">
          <ResendButton campaign={row.campaign}/>
          <PauseButton campaign={row.campaign}/>
        </span>
        "actions" => <PauseButton campaign={row.campaign}/>
        else => "{@table.cell_text(row, field)}"
      }
    }
  </data_table.Table>
  if @table.page_count > 1 { <data_table.Footer table={@table}/> }
}

fn evidence_on(campaign: Campaign) -> Evidence {
  evidence.on_campaign(campaign, desk.recent, keeper.played.week.now)
}

fn row_for(campaign: Campaign) -> Row {
  found = evidence_on(campaign)
  Row {
    campaign,
    title: campaign.title,
    customer: campaign.sender.label,
    accepted: found.tally.accepted,
    queued: keeper.played.week.count_queued(each => each == campaign),
    bounced: found.tally.bounced,
    complaints: found.tally.complaints,
    rate: found.rate(),
  }
}
