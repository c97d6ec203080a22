// The receipts that are still queued, and can no longer arrive on time.
import ./cast { Address }
import ./clock
import ./mail { Message }
import ./week { Week }

// `worst` is the address that the most are now to leave from, or none if there are none.
pub data LateReceipts { count: Int, worst: Address? }

pub fn receipts(played: Week) -> LateReceipts {
  var counts = List.filled(Address.all.size, 0)
  for lane in played.lanes {
    for message in lane.queue {
      if is_late_receipt(message, played) {
        counts[Int(played.plan.address_for(message.campaign))] += 1
      }
    }
  }

  // A tie goes to the first, which is the higher on the map.
  worst = Address.all.max_by(address => counts[Int(address)])
  count = counts.sum()
  LateReceipts { count, worst: if count == 0 { none } else { worst } }
}

fn is_late_receipt(message: Message, played: Week) -> Bool {
  message.campaign.stream() == :receipts
    and played.now - message.queued_at > clock.ticks_per_hour
    and not played.plan.is_paused(message.campaign)
}
