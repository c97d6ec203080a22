// The controls that give the specialist's orders, wherever on the page they appear.
import widgets/toasts
import ../desk
import ../rules/cast { Sender }
import ../rules/plan { Order }

pub fn describe(order: Order) -> Text {
  match order {
    :move(sender, to) => "Moved {sender.label} to {to.label}."
    :pause(campaign) => "Paused “{campaign.title}” by {campaign.sender.label}."
    :resume(campaign) => "Resumed “{campaign.title}” by {campaign.sender.label}."
  }
}

fn give(order: Order) {
  if desk.decide(order) { toasts.show(describe(order), duration: 3s) }
}

// A customer who is alone keeps a disabled button, so that a double click doesn't move them twice.
pub view IsolateButton(sender: Sender) {
  live is_alone = desk.week.plan.is_alone(sender)

  <button
    class="small"
    aria-label="Isolate {sender.label}"
    disabled={@is_alone or desk.week.is_over()}
    on.click={isolate(sender)}
  >
    "Isolate"
  </button>
}

fn isolate(sender: Sender) {
  if desk.week.plan.spare_address() is some(spare) {
    give(:move(sender, spare))
  } else {
    toasts.show("No new address is free. Move a customer off one first.", kind: :warning)
  }
}
