// The tabs below the board.
import widgets/tabs
import ../keeper
import ./campaign_table { CampaignTable }
import ./route_table { RouteTable }
import ./suppression_table { SuppressionTable }
import ./warmup_table { WarmupTable }

table Topic    | label: Str {
  routes       | "Routes"
  campaigns    | "Campaigns"
  warmups      | "New addresses"
  suppressions | "Suppressions"
}

table hint(topic: Topic) -> Str {
  :routes       => "Each route speeds up until it's refused, and then slows by a third. The line is its pace over 24 hours, and the marks below it show when it was refused."
  :campaigns    => "The last 24 hours of each campaign. One that's caught spoiling stays caught until it's Clean. Paused mail stays in the queue, and expires after a day."
  :warmups      => "Every attempt counts against the allowance. At midnight, a provider's share doubles if half of it went out with little trouble, and halves after a bad day."
  :suppressions => "These recipients bounced for good or complained. That customer's queued mail to them was dropped, and no more will go."
}

pub view Details() {
  var topic = Topic.routes

  <section class="panel">
    <tabs.Tabs
      id="details"
      aria-label="Details"
      items={Topic.all}
      selected={@topic}
      on.select={@topic = value}
    >
      view label(each) { {each.label} }
    </tabs.Tabs>
    <tabs.Panel id="details">
      <p class="hint lead">{hint(@topic)}</p>
      match @topic {
        :routes => <RouteTable/>
        :warmups => <WarmupTable/>
        :suppressions => <SuppressionTable/>
        :campaigns => <CampaignTable
          listed={keeper.played.week.schedule.launched_by(keeper.played.week.now)}
          is_in_file={false}
        />
      }
    </tabs.Panel>
  </section>
}
