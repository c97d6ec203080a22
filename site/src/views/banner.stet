// One line that says what needs doing now.
import icons { Icon }
import ../desk
import ../keeper
import ../rules/advice { Warning }
import ../rules/cast { Address }
import ../rules/clock

pub view Banner() {
  live now = advice.advise(keeper.played.week, desk.all_routes)
  live is_opening = keeper.played.week.now == clock.shift_start

  <div class="banner" class.urgent={@now is :spoiling(_) and not @is_opening} role="status">
    if @is_opening {
      <Icon name={icons.coffee}/>
      <p>
        <strong>"Good morning. "</strong>
        "Eight customers share your addresses, and someone is mailing people who never asked. Press Run, find out who, and keep everyone else's mail on time until Friday evening."
      </p>
      if keeper.has_damaged_save {
        <p class="alert warning damaged">
          "Your saved week couldn't be read, so this is a new one."
        </p>
      }
    } else {
      match @now {
        :spoiling(warning) => <Spoiling warning={warning}/>
        :backed_up(address, is_spent) => <BackedUp address={address} is_spent={is_spent}/>
        :calm => {
          <Icon name={icons.circle_check}/>
          <p>
            <strong>"Mail is flowing. "</strong>
            "The clock stops by itself when a new campaign is caught spoiling an address."
          </p>
        }
      }
    }
  </div>
}

view Spoiling(warning: Warning) {
  (campaign, blamed) = (warning.campaign, warning.blamed)
  sender = campaign.sender
  present = keeper.played.week.plan.address_for(campaign)

  <Icon name={icons.siren}/>
  <p>
    if blamed == present and warning.is_recent {
      <strong>"{sender.label} is spoiling {blamed.label}. "</strong>
      "The complaints lead back to “{campaign.title}”, and "
      if keeper.played.week.plan.is_alone(sender, campaign.stream()) {
        "their own wanted mail queues with it."
      } else {
        "everyone on that address pays for it."
      }
    } else {
      <strong>"{sender.label} spoiled {blamed.label}. "</strong>
      "The complaints lead back to “{campaign.title}”, "
      "which isn't paused and {if blamed == present { "still" } else { "now" }} sends from {present.label}."
    }
    if not warning.others.is_empty() {
      others = warning.others.map(other => "“{other.title}” by {other.sender.label}")
      " Also caught and not paused: {others.join(", ")}."
    }
  </p>
  <button class="primary" on.click={desk.open(:file(sender))}>"Open their file"</button>
}

view BackedUp(address: Address, is_spent: Bool) {
  <Icon name={icons.hourglass}/>
  <p>
    <strong>"Mail is backing up on {address.label}. "</strong>
    if is_spent {
      "It's waiting for tomorrow's allowance. An established address has no such limit."
    } else {
      "Providers take more as clean mail wins their trust, or you can move a customer elsewhere."
    }
  </p>
}
