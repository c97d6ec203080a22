// What the specialist has decided: which address each stream leaves from, and which campaigns are
// paused.
import ./campaigns { Campaign, Stream }
import ./cast { Address, Sender }

pub type Order =
  | move(sender: Sender, stream: Stream, to: Address)
  | pause(Campaign)
  | resume(Campaign)
  | resend(Campaign)

// Each stream has a list, with an address for each customer.
pub type Plan { receipts: List<Address>, bulk: List<Address>, paused: List<Bool> }
  claim @receipts.size == Sender.all.size and @bulk.size == Sender.all.size
  claim @paused.size == Campaign.all.size

pub fn Plan.new() -> Plan {
  claim every sender: Sender {
    every stream: Stream { result.address_of(sender, stream) == sender.home }
  }

  claim every campaign: Campaign { not result.is_paused(campaign) }

  homes = Sender.all.map(sender => sender.home)
  Plan { receipts: homes, bulk: homes, paused: List.filled(Campaign.all.size, false) }
}

pub fn Plan.address_of(self, sender: Sender, stream: Stream) -> Address {
  match stream {
    :receipts => @receipts[Int(sender)]
    :bulk => @bulk[Int(sender)]
  }
}

// The address that the campaign's mail now leaves from.
pub fn Plan.address_for(self, campaign: Campaign) -> Address {
  claim result
    == if campaign.kind == :receipts {
      @address_of(campaign.sender, :receipts)
    } else {
      @address_of(campaign.sender, :bulk)
    }

  @address_of(campaign.sender, campaign.stream())
}

pub fn Plan.is_paused(self, campaign: Campaign) -> Bool { @paused[Int(campaign)] }

// An address's customers are those with either stream on it.
pub fn Plan.senders_on(self, address: Address) -> List<Sender> {
  Sender.all.filter(
    sender => @address_of(sender, :receipts) == address or @address_of(sender, :bulk) == address
  )
}

// Whether no other customer uses this stream's address.
pub fn Plan.is_alone(self, sender: Sender, stream: Stream) -> Bool {
  claim result == every other: Sender {
    every theirs: Stream {
      other == sender or @address_of(other, theirs) != @address_of(sender, stream)
    }
  }

  @senders_on(@address_of(sender, stream)).all(user => user == sender)
}

// A new address with no customers, where bulk mail can be isolated.
pub fn Plan.spare_address(self) -> Address? {
  claim every address: Address {
    is_spare = address.is_new and every sender: Sender {
      every stream: Stream { @address_of(sender, stream) != address }
    }

    if is_spare { result is some(first) and Int(first) <= Int(address) } else { result != address }
  }

  Address.all.first_where(address => address.is_new and @senders_on(address).is_empty())
}

// Returns false if the order leaves the plan as it is, which a resend always does.
pub fn Plan.apply(edit self, order: Order) -> Bool {
  // An order does what it says, and nothing to any other customer, stream or campaign.
  claim every sender: Sender {
    every stream: Stream {
      @address_of(sender, stream) == match order {
        :move(whose, moved, to) if whose == sender and moved == stream => to
        else => old @address_of(sender, stream)
      }
    }
  }

  claim every campaign: Campaign {
    @is_paused(campaign)
      == (order == :pause(campaign) or (old @is_paused(campaign) and order != :resume(campaign)))
  }

  claim result == (self != old self)

  match order {
    :move(sender, :receipts, to) => replace(edit @receipts[Int(sender)], to) != to
    :move(sender, :bulk, to) => replace(edit @bulk[Int(sender)], to) != to
    :pause(campaign) => not replace(edit @paused[Int(campaign)], true)
    :resume(campaign) => replace(edit @paused[Int(campaign)], false)
    :resend(_) => false
  }
}

test "isolating senders uses up the spare addresses, and moving one back frees theirs" {
  var plan = Plan()
  expect plan.spare_address() == :elm and not plan.is_alone(:okapi, :bulk)
  expect plan.apply(:move(:okapi, :bulk, :elm)) and plan.is_alone(:okapi, :bulk)
  expect plan.senders_on(:alder) == [:pennywhistle, :larkspur, :okapi]
  expect plan.apply(:move(:marlow, :bulk, :fir)) and plan.spare_address() is none
  expect plan.apply(:move(:okapi, :bulk, :alder)) and plan.spare_address() == :elm
}

test "receipts alone make a customer of an address, and a customer's two streams count once" {
  var plan = Plan()
  expect plan.senders_on(:dogwood) == [:juniper] and plan.is_alone(:juniper, :bulk)
  expect plan.apply(:move(:okapi, :receipts, :elm)) and plan.spare_address() == :fir
  expect plan.is_alone(:okapi, :receipts) and not plan.is_alone(:okapi, :bulk)
  expect plan.apply(:move(:okapi, :receipts, :dogwood)) and not plan.is_alone(:juniper, :bulk)
  expect (plan.address_for(:boarding_passes), plan.address_for(:winter_sun)) == (:dogwood, :alder)
}

test "an order that's given twice changes nothing the second time" (
  earlier: List<Order>,
  order: Order,
) {
  var plan = Plan()
  for each in earlier { _ = plan.apply(each) }
  before = copy plan
  _ = plan.apply(order)
  expect not plan.apply(order)
  expect match order {
    :move(sender, stream, to) => plan.address_of(sender, stream) == to
    :pause(campaign) => plan.is_paused(campaign)
    :resume(campaign) => not plan.is_paused(campaign)
    :resend(_) => plan == before
  }
}
