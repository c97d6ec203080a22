// All that the desk knows about one customer, and all that it can do about them.
import icons { Icon }
import widgets/dialog
import ../desk
import ../keeper
import ../rules/cast { Sender }
import ./campaign_table { CampaignTable }
import ./orders { AddressPicker, IsolateButton }
import ./trail { Trail }

pub view CustomerFile(sender: Sender) {
  live launched = keeper.played.week.schedule.launched_by(keeper.played.week.now)

  <dialog.Dialog class="file" aria-label={sender.label} on.close={desk.close_dialog()}>
    <div class="stack">
      <div class="heading">
        <h2 class="dotted sender-{sender.name}">{sender.label}</h2>
        <p class="hint">"The last 24 hours. The clock waits while you read."</p>
        <button class="ghost icon close" aria-label="Close" on.click={desk.close_dialog()}>
          <Icon name={icons.x}/>
        </button>
      </div>
      <div class="placement">
        <AddressPicker sender={sender} stream={:bulk}/>
        <IsolateButton sender={sender}/>
        <AddressPicker sender={sender} stream={:receipts}/>
        <p class="hint">
          "Isolating moves only the bulk mail, which is the newsletters and promotions. That protects the neighbors, but holds it to a new address's allowance. Receipts stay where they are, and go first on any address. Pausing stops just one campaign."
        </p>
      </div>
      <CampaignTable
        listed={@launched.filter(campaign => campaign.sender == sender)}
        is_in_file={true}
      />
      <Trail
        entries={desk.recent.filter(entry => entry.campaign.sender == sender)}
        complaints={desk.complaints.filter(complaint => complaint.sender() == sender)}
      />
    </div>
  </dialog.Dialog>
}
