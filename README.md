# Sender Reputation Desk

A console for outgoing mail, with a simulated week to work through. Eight customers share a few
addresses. Four invented providers keep a hidden opinion of each address, and answer with
acceptances, refusals and bounces, and with complaints two to ten hours later. The desk paces each
route and builds up new addresses. You find out who is spoiling an address, and deal with them.

It's a web page with no server, written in Stet. Stet's pages are experimental.

    stet run --watch                  # serves the page, and prints its address
    stet prove --thorough
    stet test --thorough --scripts

## Using it

Press **Run**. The ranking charges each complaint to the mail that earned it, and the timeline draws
a thread between the two. **Isolate** a customer's bulk mail on a spare address, or choose their
name to **pause** a campaign, **resend** its expired mail or move either stream. The tabs show each
route's pace, the allowances and the suppressed recipients, and `?` opens the help.

**Two streams.** A customer's *receipts* are their one campaign that trickles out all day, and their
newsletters and promotions are *bulk mail*. Each stream has its own address, and a move takes just
that stream's queued mail along. An address's customers are those with either stream on it. In every
quarter hour, a provider is offered its waiting receipts and then its bulk mail, each oldest first,
under the same paces and allowances.

**Isolate** moves the bulk mail to the first new address with no customers, and is disabled if no
other customer uses the bulk mail's address. Its Undo works until that customer's next move of
either stream.

**Resend**, in a customer's file, puts a campaign's expired mail back in its providers' queues at
once, behind the mail that's waiting and in the order in which it expired. It takes what expired in
the same 24 hours as "Dropped, 24 h" and hasn't been resent since, so the button goes when it's
pressed, until more expires. It's disabled on Friday evening, and the book never resends.

Resent mail leaves from its stream's present address, and waits while its campaign is paused. It
gets another day, and can be resent again if it expires again. It never counts as on time. It isn't
new mail, so it adds nothing to the totals that Friday's percentages are out of, but it has arrived
if it's accepted. "Dropped, 24 h" doesn't fall. Mail for a recipient who has been suppressed since
it expired is counted and put back with the rest, but is never sent: the next quarter hour drops it
as suppressed.

**Late receipts** are those in the queue that aren't paused, and have been resent or have waited
more than an hour. The figure's note names the address that the most are now to leave from, and a
tie goes to the higher on the map.

**A campaign is caught** at the quarter hour when its own verdict becomes Spoiling, whatever its
customer's is, and even if it's paused. It stays caught until its own verdict is Clean. A move, a
pause or too little mail to judge doesn't clear it, and the tables mark it "Caught" all that time. A
running clock stops when a campaign that isn't paused becomes caught, or at 09:15 for one that was
caught by Mon 09:00.

**The warning** is above the map whenever a caught campaign isn't paused, except on the opening and
Friday screens. Of those campaigns it names the one that was caught last, and then the others in the
same order. A tie goes by title, from A to Z.

Its address goes by the first campaign's complaints, over the same 24 hours of mail as the ranking.
If any is about mail from the present address of that campaign's stream, it says that the customer
is spoiling that one. Otherwise it says that they spoiled the address whose mail earned the most,
and where the campaign now sends from. If none is about those 24 hours, it says that they spoiled
the address whose mail earned the most all week, and "still sends from" if that's the present one. A
tie goes to the address that's higher on the map.

**Start times.** A promotion to a bought or lapsed list has a fixed day, and starts at the hour that
it would have had that week with an honest list. Week 7, which newcomers see first, has fixed hours
too.

On Friday evening you see the hidden opinions, and how much wanted mail and how many receipts you
got through, beside the same week played by the book and left unattended. The book acts on the same
catches, once an hour, and isolates as you do. Of one stream's moves within a quarter hour, the
diary lists only the last, and none if they end where they began. A quarter hour's launches come
first, and then your orders as you gave them.

**New week** and **Play again** offer a random number. Enter starts a week only once you've typed in
that field, so to take the number that's offered, choose Start.

The browser keeps your week, and its tabs share it. Giving an order, working the clock or opening a
dialog in one tab stops the clock in the others, which then follow it. A save from before there were
streams still opens, though it plays out differently. Each of its moves counts as a move of the
receipts and then one of the bulk mail.

**If tabs give orders before hearing from each other,** they all stand, each at its own quarter hour
and in the order that you gave them, even if a tab has since been closed. Opening a dialog takes
none away. An order stands as it was worded, so two tabs' Isolates can share an address, and one
that's left with nothing to do, such as a second resend of the same mail, has no line in the diary.

An order can't be kept in these cases. The tab that confirmed it then says "Another tab changed the
week, so this order was lost:" and the order's words, until you dismiss that.

- Two tabs send one stream to different addresses, or one pauses what the other resumes. In the same
  quarter hour, the order that you gave later stands. Otherwise both do, unless the one that you
  gave first is later in the week and would undo the other, which is then lost.
- You gave it in a week that you had already replaced in another tab. The orders that you gave
  before starting a week go with no notice.
- You gave it after a damaged save, and another tab brought the real week back.

These limits remain. A tab can report a lost order after a reload, but not once it's closed. A tab
that's still running an earlier version of the page reports nothing, its orders may be lost or
listed twice, and its Replay may be undone, so reload it. If the browser's storage is full or
blocked, the page says that it couldn't save, and other tabs hear nothing.

**A save is damaged** if it can't be read, or if an order is dated before Mon 09:00, after the
save's own time, or earlier than the order before it. The page then opens week 7 afresh, and says so
until you work the clock, give an order or start a week. Opening a dialog or choosing a speed
doesn't count.

## Where the brief is silent

- An allowance counts every attempt, even one that's refused, and starts again at midnight.
- It's split into a share for each provider, and a share that's unused isn't lent to another. With
  one pot, retries at one provider would slow the rest. A share starts at the provider's part of
  600, and doubles, holds or halves each night. A new address stays new for the whole week.
- A suppression covers all of one customer's campaigns and addresses, receipts included, and can't
  be lifted. Other customers can still write to that recipient.
- Mail expires after a day in the queue, even if it's paused.
- No campaign or customer has a rate on fewer than 200 messages that are old enough to have earned
  complaints. With so little mail, it's Spoiling if that mail has six complaints or more. A bought
  list that never has six in the ranking's 24 hours may still go uncaught.

## The rules, and what's proved

Each rule below is proved for every week and whatever you order, except where it says otherwise. The
files in brackets have its claims, and most of them are in site/src/rules.

The proofs are about the simulated week, and they all stop at the same places. These are only
tested:

- That the page shows what the rules work out, and that each control gives the right order. So it's
  only tested that Isolate, its Undo and the book move just the bulk mail, that the warning is
  drawn, and that the clock really stops.
- That a reload or another tab hears of all your orders, that tabs end up with the same week, and
  that the notice of a lost order is shown.
- That the ranking, the catches and the warning look back a full 24 hours.
- That the page never panics. The proofs say nothing about a step that does.

**A recipient who bounced or complained gets no more mail from that sender, even if it's queued.**
Every bounce and complaint suppresses its recipient for good, in both of that sender's streams, and
nothing else suppresses anyone. Their queued mail is dropped within the same quarter hour. Mail
that's resent to them is never sent, and is dropped in the next one. (gate.stet, lane.stet)

**A new address never exceeds its daily allowance.** That counts all of the day's attempts, at every
provider and in both streams. The allowance starts at 600. A provider's share of it changes only at
midnight, at most doubles, and grows only if half of it was used. Which days earn a larger share,
and which a smaller, is only tested. (warmup.stet, gate.stet, lane.stet, week.stet)

**One provider's refusals never slow the mail going to another.** Given the same orders, a
provider's queue, paces and shares are exactly what they'd be if there were no other provider. The
compiler checks that orders come only from your controls, or from a saved week. (week.stet,
solo.stet, app.stet)

**Bulk mail is never tried on a route ahead of a waiting receipt that isn't paused.** In each
quarter hour, a provider is offered its receipts before any bulk mail. Bulk mail may still be tried
behind a receipt that has just been refused. That it's then refused too is only tested. (lane.stet)

**Mail leaves only from its own stream's address, and moving one stream never moves the other.**
Paused mail never leaves. A move, a pause or a resume changes just the stream or the campaign that
it names. (lane.stet, plan.stet)

**No message goes missing, and none is delivered twice.** A message stays queued until it's accepted
or bounced, its recipient is suppressed, or it has waited a day. After each quarter hour, it's only
still waiting if it's paused, it has just been refused, or its route's pace or share is used up.
Each campaign's counts agree with what's in its queue. Whether a dropped message is counted as
suppressed or as expired, and that each stream's oldest mail goes first, are only tested.
(lane.stet, week.stet)

**Resending one campaign puts no other campaign's mail in the queue.** It puts back all of that
campaign's mail that expired in the last 24 hours and hasn't been resent since, behind the mail
that's waiting. The button's number counts just that mail. A resend changes no pause or address, nor
the counts of what was handed in or dropped, and the book never orders one. That the mail goes back
in the order in which it expired, and that the number agrees with "Dropped, 24 h", are only tested.
(lane.stet, week.stet, outcome.stet)

**Resent mail never counts as on time.** Mail is counted as on time just when it's accepted within
an hour and hasn't been resent. Working out Friday's percentages from those counts is only tested.
(mail.stet, books.stet, lane.stet)

**Routes keep to their pace.** A route makes no more attempts in a quarter hour than its pace, and
only its own replies change that pace. It falls after a refusal, down to a floor, and rises only
after it was used in full with no refusal. How far it moves is only tested. (lane.stet, pace.stet)

**A complaint is charged to the mail that earned it.** Every complaint is about mail that the
provider accepted. It's counted once, under that mail's hour, campaign and address, and none is made
up. Acceptances, refusals and bounces are counted in the same way. (receiver.stet, books.stet,
lane.stet, week.stet)

**What's caught depends only on the week and your orders.** Each quarter hour, a campaign is caught
or cleared as "Using it" says, by the verdict on its own recent mail. Giving an order never catches
or clears one by itself, and skipping ahead gives the same catches as going a quarter hour at a
time. (catches.stet, evidence.stet, week.stet)

**Six complaints are never "Too little to say".** Mail that has no rate is Spoiling just when it has
six or more. Which other figures count as Spoiling or Clean is only tested. (evidence.stet)

**A campaign that's caught and isn't paused is always named in the warning.** The warning names just
those, the latest catch first, however long ago they were caught. A move never changes which. The
rule that stops the clock for a catch applies just when one of them is new. The opening and Friday
screens show no warning. (advice.stet, plan.stet)

**The warning never blames an address unless the named campaign's mail from it earned a complaint.**
Of the addresses whose mail did, it picks the one that "Using it" describes. (advice.stet,
week.stet)

**The providers' opinions, and which lists were bought, stay hidden until Friday evening.** The
compiler checks that the pacing, the advice and the views can only ask for them through Friday's
report, and can't run a copy of the week ahead. It's proved that there's no report until the week is
over. (app.stet, outcome.stet, package.stet)

You may still be able to guess. The day that a bought list starts is a clue, and in week 7 so is the
hour. That a recipient's name and the amount of mail give nothing away is only tested. Nor would the
checks stop a programmer from adding a new way to read the secrets to receiver.stet, schedule.stet
or mail.stet, or from replaying a week to its end in desk.stet, saved.stet, outcome.stet or
week.stet.

Also proved:

- When a tab hears from another in the same week, it keeps every order of both, but for one that a
  rival order has overruled, which never comes back. No order is made up, or moved into another
  week. Each confirmed order that's missing is picked out for a notice, unless you started a week
  after giving it. Which orders are rivals, which of two different weeks is kept, and how an earlier
  version's save is taken in, are only tested. (sharing.stet)
- A save with a misdated order is refused as it's read. One that's accepted opens at its own time,
  with no order moved to another time. That no misdated save is opened some other way is checked on
  every call. That every sound save is accepted is only tested.
- A stream is alone just when no other customer has either stream on its address. The spare address
  for Isolate is the first new one that no customer uses.
- The count of late receipts, and the address that has the most, are as "Using it" says.
- The ranking lists every customer, in order of verdict and then of rate, and charges each with just
  their own campaigns' complaints. The rates are only tested.

## What's only tested

- How the providers behave, and what the customers hand in.
- When each promotion starts, in all 9,999 weeks.
- Which moves the diary lists, and the order of its lines, under generated orders.
- A replay gives the week that was played, under generated orders, and one saved week still ends
  with the figures that it has had since there were streams. That week has no resend, so it also
  checks that such a week plays out as it did before there were any.
- How a save from before the streams is read.
- In 20 unattended weeks, the ranking accuses both customers who bought lists, and nobody else.
- All that the page shows and does. Page tests read back its figures, tables and drawings, and try
  reloads, two tabs whose saves cross, late Undos, damaged saves, widths from 320 pixels up and random use.

## The code

site/src/rules has the simulation, with no vars or views: start at lane.stet. desk.stet has the
page's state, and site/src/views draws it. A week is saved as its number, the time and your orders,
and is replayed from those, so a change to the simulation changes saved weeks too. sharing.stet joins
two tabs' saves, and copies.stet keeps one tab from saving over what another has done.

In a window under 768 pixels wide, the map and the timeline are drawn for that width, with narrower
boxes and fewer hour marks (views/pictures.stet). A table of campaigns is cards up to 768 pixels,
and has two lines to a row below 1,280, so that it never scrolls sideways.

The page uses Stet's look, data tables, dialogs, tabs, toasts, shortcuts and icons. It leaves out:

- data_table for the ranking, which is a numbered list whose order is the point.
- menus and combobox, since a plain select is enough for six addresses.
- tooltips, since each explanation is written on the page, where a phone can show it.
- panes and zoomable, since the page scrolls as a whole and its pictures have no finer detail.
