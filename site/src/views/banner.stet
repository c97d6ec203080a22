// One line that says what needs doing now.
import icons { Icon }
import ../desk
import ../rules/advice
import ../rules/campaigns { Campaign }
import ../rules/cast { Address }
import ../rules/clock

pub view Banner() {
  live now = advice.advise(desk.recent, desk.all_routes, desk.week.plan, desk.week.now)

  <div class="banner" class.urgent={@now is :spoiling(_, _)} role="status">
    if desk.week.now == clock.shift_start {
      <Icon name={icons.coffee}/>
      <p>
        <strong>"Good morning. "</strong>
        "Eight customers share your addresses, and someone is mailing people who never asked. Press Run, find out who, and keep everyone else's mail on time until Friday evening."
      </p>
    } else {
      match @now {
        :spoiling(campaign, blamed) => <Spoiling campaign={campaign} blamed={blamed}/>
        :backed_up(address, is_spent) => <BackedUp address={address} is_spent={is_spent}/>
        :calm => {
          <Icon name={icons.circle_check}/>
          <p>
            <strong>"Mail is flowing. "</strong>
            "The clock stops by itself when a new campaign is caught spoiling an address."
          </p>
        }
      }
    }
  </div>
}

view Spoiling(campaign: Campaign, blamed: Address) {
  sender = campaign.sender
  present = desk.week.plan.address_of(sender)

  <Icon name={icons.siren}/>
  <p>
    if blamed == present {
      <strong>"{sender.label} is spoiling {blamed.label}. "</strong>
      "The complaints lead back to “{campaign.title}”, and "
      if desk.week.plan.is_alone(sender) {
        "their own wanted mail queues with it."
      } else {
        "everyone on that address pays for it."
      }
    } else {
      <strong>"{sender.label} spoiled {blamed.label}. "</strong>
      "The complaints lead back to “{campaign.title}”, "
      "which isn't paused and now sends from {present.label}."
    }
  </p>
  <button class="primary" on.click={desk.open(:file(sender))}>"Open their file"</button>
}

view BackedUp(address: Address, is_spent: Bool) {
  <Icon name={icons.hourglass}/>
  <p>
    <strong>"Mail is backing up on {address.label}. "</strong>
    if is_spent {
      "It's waiting for tomorrow's allowance. An established address has no such limit."
    } else {
      "Providers take more as clean mail wins their trust, or you can move a customer elsewhere."
    }
  </p>
}
