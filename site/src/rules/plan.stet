// What the specialist has decided: who sends from which address, and which campaigns are paused.
import ./campaigns { Campaign }
import ./cast { Address, Sender }

pub type Order = move(sender: Sender, to: Address) | pause(Campaign) | resume(Campaign)

pub type Plan { addresses: List<Address>, paused: List<Bool> }
  claim @addresses.size == Sender.all.size and @paused.size == Campaign.all.size

pub fn Plan.new() -> Plan {
  claim every sender: Sender { result.address_of(sender) == sender.home }
  claim every campaign: Campaign { not result.is_paused(campaign) }

  Plan {
    addresses: Sender.all.map(sender => sender.home),
    paused: List.filled(Campaign.all.size, false),
  }
}

pub fn Plan.address_of(self, sender: Sender) -> Address { @addresses[Int(sender)] }

pub fn Plan.is_paused(self, campaign: Campaign) -> Bool { @paused[Int(campaign)] }

pub fn Plan.senders_on(self, address: Address) -> List<Sender> {
  Sender.all.filter(sender => @address_of(sender) == address)
}

pub fn Plan.is_alone(self, sender: Sender) -> Bool {
  claim result
    == every other: Sender { other == sender or @address_of(other) != @address_of(sender) }

  @senders_on(@address_of(sender)).size == 1
}

// A new address that nobody sends from, where a sender can be isolated.
pub fn Plan.spare_address(self) -> Address? {
  Address.all.first_where(address => address.is_new and @senders_on(address).is_empty())
}

// Returns false if the order changes nothing.
pub fn Plan.apply(edit self, order: Order) -> Bool {
  // An order does what it says, and nothing to any other customer or campaign.
  claim every sender: Sender {
    @address_of(sender) == match order {
      :move(moved, to) if moved == sender => to
      else => old @address_of(sender)
    }
  }

  claim every campaign: Campaign {
    @is_paused(campaign)
      == (order == :pause(campaign) or (old @is_paused(campaign) and order != :resume(campaign)))
  }

  claim result == (self != old self)

  match order {
    :move(sender, to) => replace(edit @addresses[Int(sender)], to) != to
    :pause(campaign) => not replace(edit @paused[Int(campaign)], true)
    :resume(campaign) => replace(edit @paused[Int(campaign)], false)
  }
}

test "isolating senders uses up the spare addresses, and moving one back frees theirs" {
  var plan = Plan()
  expect plan.spare_address() == :elm and not plan.is_alone(:okapi)
  expect plan.apply(:move(:okapi, :elm)) and plan.is_alone(:okapi)
  expect plan.senders_on(:alder) == [:pennywhistle, :larkspur]
  expect plan.apply(:move(:marlow, :fir)) and plan.spare_address() is none
  expect plan.apply(:move(:okapi, :alder)) and plan.spare_address() == :elm
}

test "an order that's given twice changes nothing the second time" (
  earlier: List<Order>,
  order: Order,
) {
  var plan = Plan()
  for each in earlier + [order] { _ = plan.apply(each) }
  expect not plan.apply(order)
  expect match order {
    :move(sender, to) => plan.address_of(sender) == to
    :pause(campaign) => plan.is_paused(campaign)
    :resume(campaign) => not plan.is_paused(campaign)
  }
}
