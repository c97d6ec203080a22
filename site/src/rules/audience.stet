// Who a mailing list really reaches. The desk is never told, and has to work it out from replies.
import ./mail { Mailbox }

const audience_size = 10_000

// Each audience has its own block of mailboxes at each provider.
pub table Audience | dead_one_in: Int | complaints_per_10_000: Int {
  subscribers      | 331              | 8
  lapsed           | 23               | 14
  bought           | 13               | 420
}

// Lists wrap around, so `position` can be any count of messages.
pub fn Audience.mailbox(self, position: Int) -> Mailbox {
  Int(self) * audience_size + position.floor_mod(audience_size)
}

pub fn audience_of(mailbox: Mailbox) -> Audience { Audience.all[mailbox / audience_size] }

pub fn is_dead(mailbox: Mailbox) -> Bool { mailbox % audience_of(mailbox).dead_one_in == 0 }

test "a mailbox belongs to the audience that it came from" (audience: Audience, position: Int) {
  expect audience_of(audience.mailbox(position)) == audience
}
