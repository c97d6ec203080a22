// The receipts that are still queued, and can no longer arrive on time.
import ./cast { Address }
import ./mail { Message }
import ./week { Week }

// `worst` is the address that the most are now to leave from, or none if there are none.
pub data LateReceipts { count: Int, worst: Address? }

pub fn receipts(played: Week) -> LateReceipts {
  claim result.count == Address.all.sum(address => late_on(address, played))
  claim (result.worst is none) == (result.count == 0)
  claim if result.worst is some(worst) {
    every other: Address {
      lead = late_on(worst, played) - late_on(other, played)
      lead > 0 or (lead == 0 and Int(worst) <= Int(other))
    }
  }

  var counts = List.filled(Address.all.size, 0)
  for done, lane in played.lanes {
    invariant counts.size == Address.all.size and every address: Address {
      counts[Int(address)] == played.lanes[..done].sum(each => late_in(each.queue, address, played))
    }

    for at, message in lane.queue {
      invariant counts.size == Address.all.size and every address: Address {
        counts[Int(address)]
          == played.lanes[..done].sum(each => late_in(each.queue, address, played))
            + late_in(lane.queue[..at], address, played)
      }

      if is_late_receipt(message, played) {
        counts[Int(played.plan.address_for(message.campaign))] += 1
      }
    }
  }

  // A tie goes to the first, which is the higher on the map.
  worst = Address.all.max_by(address => counts[Int(address)])
  count = counts.sum()
  LateReceipts { count, worst: if count == 0 { none } else { worst } }
}

fn is_late_receipt(message: Message, played: Week) -> Bool {
  message.campaign.stream() == :receipts
    and message.is_late(played.now)
    and not played.plan.is_paused(message.campaign)
}

spec fn late_on(address: Address, played: Week) -> Int {
  played.lanes.sum(lane => late_in(lane.queue, address, played))
}

spec fn late_in(queue: [Message], address: Address, played: Week) -> Int {
  queue.count(
    message => message.campaign.kind == :receipts
      and not played.plan.is_paused(message.campaign)
      and (message.is_resent or (played.now - message.queued_at) * 15 > 60)
      and played.plan.address_of(message.campaign.sender, :receipts) == address
  )
}
