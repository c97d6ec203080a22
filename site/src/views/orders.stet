// The controls that give the specialist's orders, wherever on the page they appear.
import widgets/toasts
import ../desk
import ../keeper
import ../rules/campaigns { Campaign, Stream }
import ../rules/cast { Address, Sender }
import ../rules/plan { Order }
import ../rules/week { Decision }

pub fn describe(order: Order) -> Text {
  match order {
    :move(sender, stream, to) => "Moved {stream.label} for {sender.label} to {to.label}."
    :pause(campaign) => "Paused “{campaign.title}” by {campaign.sender.label}."
    :resume(campaign) => "Resumed “{campaign.title}” by {campaign.sender.label}."
    :resend(campaign) => "Resent “{campaign.title}” by {campaign.sender.label}."
  }
}

fn give(order: Order) {
  if desk.decide(order) { toasts.show(describe(order), duration: 3s) }
}

// The notice stays until it's dismissed, since she may be looking at another tab.
task tell_of_lost_orders {
  run while keeper.has_lost_orders

  for order in keeper.take_lost_orders() {
    words = describe(order)
    toasts.show(
      "Another tab changed the week, so this order was lost: {words}",
      kind: :warning,
      duration: 0s,
    )
  }
}

// Bulk mail that's alone keeps a disabled button, so that a double click doesn't move it twice.
pub view IsolateButton(sender: Sender) {
  live is_alone = keeper.played.week.plan.is_alone(sender, :bulk)

  <button
    class="small"
    aria-label="Isolate {sender.label}"
    disabled={@is_alone or keeper.played.week.is_over()}
    on.click={isolate(sender)}
  >
    "Isolate"
  </button>
}

// The ranking's rows move while the clock runs, so it's easy to hit the wrong one's button.
action isolate(sender: Sender) {
  overlap if running

  some(spare) = keeper.played.week.plan.spare_address() else {
    toasts.show("No new address is free. Move a customer off one first.", kind: :warning)
    return
  }

  before = keeper.played.week.plan.address_of(sender, :bulk)
  order: Order = :move(sender, :bulk, spare)
  if not desk.decide(order) { return }
  (seed, moves) = (keeper.played.week.seed, moves_of(sender))
  wants_undo = await toasts.show_with_button(describe(order), "Undo", duration: 6s)
  if not wants_undo { return }

  // The toast outlasts later moves, and even its week.
  if keeper.played.week.seed == seed
      and moves_of(sender) == moves
      and not keeper.played.week.is_over() {
    give(:move(sender, :bulk, before))
  } else {
    toasts.show("It's too late to undo that move.", kind: :warning)
  }
}

// The moves of either of the customer's streams.
fn moves_of(sender: Sender) -> List<Decision> {
  keeper.played.week.decisions.filter(
    decision => decision.order is :move(moved, _, _) and moved == sender
  )
}

pub view PauseButton(campaign: Campaign) {
  live is_paused = keeper.played.week.plan.is_paused(campaign)
  live verb = if @is_paused { "Resume" } else { "Pause" }

  <button
    class="small"
    class.primary={@is_paused}
    aria-label="{@verb} {campaign.title}"
    disabled={keeper.played.week.is_over()}
    on.click={give(if @is_paused { :resume(campaign) } else { :pause(campaign) })}
  >
    {@verb}
  </button>
}

// There's no button unless some expired mail is yet to be resent.
pub view ResendButton(campaign: Campaign) {
  live count = keeper.played.week.count_expired(campaign)

  if @count > 0 {
    <button
      class="small"
      aria-label="Resend {@count.with_commas()} of {campaign.title}"
      disabled={keeper.played.week.is_over()}
      on.click={give(:resend(campaign))}
    >
      "Resend {@count.with_commas()}"
    </button>
  }
}

pub view AddressPicker(sender: Sender, stream: Stream) {
  <label>
    match stream {
      :bulk => "Bulk mail from"
      :receipts => "Receipts from"
    }
    <select
      disabled={keeper.played.week.is_over()}
      value={keeper.played.week.plan.address_of(sender, stream)}
      on.change={give(:move(sender, stream, value))}
    >
      for address in Address.all {
        <option value={address.name}>{offer(address, sender)}</option>
      }
    </select>
  </label>
}

// What a move to this address would mean for the sender.
fn offer(address: Address, sender: Sender) -> Text {
  others = keeper.played.week.plan.senders_on(address).count(other => other != sender)
  company = if others == 0 { "alone" } else { "with {others.with_noun("other", "others")}" }
  limit = if address.is_new {
    ", {keeper.played.week.allowance(address).with_commas()} a day"
  } else {
    ""
  }

  "{address.label} ({company}{limit})"
}
