// A message, and what can become of it.
import ./campaigns { Campaign }
import ./cast { Address, Sender }
import ./clock { Tick }

const mailbox_count = 30_000

// A mailbox's number tells it from the others at the same provider.
pub type Mailbox = Int where 0 <= it < mailbox_count

// One recipient as one sender knows them. The same mailbox may be on several senders' lists.
pub type Contact { sender: Sender, mailbox: Mailbox }

// The mailbox is private, since its number says whether the list was bought (audience.stet).
pub type Message {
  pub campaign: Campaign,
  mailbox: Mailbox,
  pub queued_at: Tick,
  pub is_resent: Bool = false,
}

pub fn Message.new(campaign: Campaign, mailbox: Mailbox, queued_at: Tick) -> Message {
  Message { campaign, mailbox, queued_at }
}

// The same message, back in the queue after it has expired. Its day starts again.
pub fn Message.resent(self, now: Tick) -> Message {
  claim result.campaign == @campaign and result.contact() == @contact()
  claim result.is_resent and result.queued_at == now

  Message { ..self, queued_at: now, is_resent: true }
}

// Resent mail is late from the start.
pub fn Message.is_late(self, now: Tick) -> Bool {
  @is_resent or now - @queued_at > clock.ticks_per_hour
}

// Only the provider may ask, as app.stet claims.
pub fn Message.recipient(self) -> Mailbox { @mailbox }

// The number that the desk knows the recipient by. Each mailbox has its own, but they're shuffled
// so that the audiences mix.
pub fn Message.alias(self) -> Int { @mailbox * 18_541 % mailbox_count }

pub fn Message.contact(self) -> Contact {
  claim result.sender == @campaign.sender and result.mailbox == @mailbox

  Contact { sender: @campaign.sender, mailbox: @mailbox }
}

// One try at handing a message to its provider.
pub data Attempt { message: Message, address: Address, sent_at: Tick }

// A refusal is temporary, so the message is tried again. A bounce is permanent.
pub type Reply = accepted | refused | bounced

pub data Answer { attempt: Attempt, reply: Reply }

// A complaint quotes the mail that it's about, as a real feedback report quotes its headers.
pub data Complaint { about: Attempt, arrived_at: Tick }

pub fn Complaint.sender(self) -> Sender { @about.message.campaign.sender }

// Every complaint comes within these hours of its mail.
pub const first_complaint_hour = 2
pub const last_complaint_hour = 10

pub data Tally {
  queued: Int = 0,
  accepted: Int = 0,
  on_time: Int = 0,  // The part of `accepted` that wasn't late.
  refused: Int = 0,
  bounced: Int = 0,
  complaints: Size = 0,
  suppressed: Int = 0,  // Dropped because its recipient had bounced or complained.
  expired: Int = 0,
  resent: Int = 0,  // Put back after it had expired. This isn't new mail, so it isn't in `queued`.
}

// Names a tally's counts, so that one claim can speak of them all.
pub type Column =
  | queued
  | accepted
  | on_time
  | refused
  | bounced
  | complaints
  | suppressed
  | expired
  | resent

pub spec fn Tally.figure(self, column: Column) -> Int {
  match column {
    :queued => @queued
    :accepted => @accepted
    :on_time => @on_time
    :refused => @refused
    :bounced => @bounced
    :complaints => @complaints
    :suppressed => @suppressed
    :expired => @expired
    :resent => @resent
  }
}

pub spec fn column_of(reply: Reply) -> Column {
  match reply {
    :accepted => :accepted
    :refused => :refused
    :bounced => :bounced
  }
}

pub fn Tally.attempts(self) -> Int { @accepted + @refused + @bounced }

pub fn Tally.count(edit self, reply: Reply) {
  match reply {
    :accepted => @accepted += 1
    :refused => @refused += 1
    :bounced => @bounced += 1
  }
}

pub fn Tally.add(edit self, other: Tally) {
  @queued += other.queued
  @accepted += other.accepted
  @on_time += other.on_time
  @refused += other.refused
  @bounced += other.bounced
  @complaints += other.complaints
  @suppressed += other.suppressed
  @expired += other.expired
  @resent += other.resent
}

test "no two mailboxes share an alias" {
  aliases = List.filled_by(mailbox_count, mailbox => Message(:tickets, mailbox, 0).alias())
  expect Set.of(aliases).size == mailbox_count
}

test "a tally counts each kind of reply, and a complaint isn't an attempt" {
  var tally = Tally { accepted: 10, refused: 20, bounced: 30, complaints: 40 }
  for reply in [Reply.accepted, :refused, :refused, :bounced] { tally.count(reply) }
  tally.add(Tally { accepted: 1, refused: 2, bounced: 3, complaints: 4 })
  expect tally == Tally { accepted: 12, refused: 24, bounced: 34, complaints: 44 }
  expect tally.attempts() == 70
}
