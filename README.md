# Sender Reputation Desk

This is a console for outgoing mail, with a simulated week to work through. Eight customers send
their mail through a few shared addresses, and some of them have bought their mailing lists. Four
invented providers keep a hidden opinion of each address, and refuse more of its mail as bounces and
complaints come in. The desk paces the mail and builds up new addresses by itself. Your job is to
find out who is spoiling an address, and to keep everyone else's mail on time until Friday evening.

It's a web page with no server, written in Stet, whose pages are experimental. To start it, run this
command and open the address that it prints.

    stet run --watch

## Catch your first offender

A first visit opens week 7 at Mon 09:00. If you've played before, choose **New week**, type 7 and
choose **Start**.

1. Press **Run**. The clock goes on a quarter of an hour each second, and stops by itself at
   Mon 10:00. A warning above the map says "Larkspur Books is spoiling Alder." Alder is the address
   that they share with two other customers.
2. Look at the ranking, under "Who is earning the complaints?" Larkspur Books is first, with
   7 complaints and a complaint rate of 0.44%. The word beside their name, "Bouncing", is a
   *verdict*, which is the desk's judgment of the last 24 hours of their mail.
3. Choose **Open their file**, where each of their campaigns has a verdict of its own. "Join the
   book club" has earned 6 of the complaints, at a rate of 2.31%. Its verdict is *Spoiling*, which
   means that it earns too many for bad luck to explain, so it's marked "Caught".
4. Press **Pause** in that campaign's row, which holds its mail in the queue.
5. Press **Isolate** in the file, in case their next campaign is as bad. That moves their
   newsletters and promotions to a spare address, Elm.
6. Close the file. The line above the map now says "Mail is flowing.", and the ranking has Larkspur
   Books as "Alone on Elm, receipts from Alder".
7. Choose **8×** and press **Run**. At Tue 19:15 the clock stops for their next campaign, "Signed
   editions". This time it's spoiling Elm, which no other customer uses.

Carry on in the same way until Fri 18:00. You then see the hidden opinions, a diary of the week, and
how much wanted mail and how many receipts you got through. Two other scores for the same week stand
beside yours. "Nobody" left the desk unattended. "By the book" followed *the book*, a fixed routine
that looks once an hour, pauses each campaign that's caught, and isolates its customer as you do.

The tabs at the foot of the page show each route's pace, all the campaigns, the new addresses'
allowances and the suppressed recipients. Press `?` for the help.

## What's proved, and what's only tested

    stet prove --thorough
    stet test --thorough --scripts

The brief's three rules are proved: those on suppressed recipients, on a new address's allowance,
and on keeping providers apart. So are most of the rules on queues, pacing, complaints, catches, the
warning and joining two tabs' orders. "The rules" below says just which, under each topic. A proved
rule holds for every week, whatever you order. The files in brackets have its claims, and most of
them are in site/src/rules.

A rule that isn't listed as proved is only tested. The proofs also all stop at the same places, so
these things are only tested:

- The page shows what the rules work out, and each control gives the right order. Page tests read
  back its figures, tables and drawings. They try the example above, reloads, two tabs whose saves
  cross, late Undos, damaged saves, widths from 320 pixels up and random use.
- The ranking, the catches and the warning look back a full 24 hours.
- The providers behave as intended, and the customers hand in the right mail.
- The page never panics. The proofs say nothing about a step that does.

## The rules

### Streams, moves and pauses

Each customer has two *streams*, and each stream has its own address. Their *receipts* are their one
campaign that trickles out all day, and their newsletters and promotions are *bulk mail*. An
address's customers are those with either stream on it.

Isolate moves just the bulk mail, to the spare address, and is disabled if that mail is already
alone. Its Undo moves it back, and works until that customer's next move of either stream.

Proved (lane.stet, plan.stet):

- Mail leaves only from its own stream's present address, so a move takes queued mail along.
- Paused mail never leaves.
- A move, a pause or a resume changes just the stream or the campaign that it names.
- A stream is alone just when its address has no other customer. The spare address is the first new
  one with no customers.

### Queues and pacing

A *route* is one address sending to one provider. Each stream's oldest mail goes first, and both
streams go under the same paces and allowances. Bulk mail may be tried behind a receipt that has
just been refused, but it's then refused too. Dropped mail is counted as suppressed or as expired.

Proved (lane.stet, pace.stet, week.stet, solo.stet, app.stet):

- **One provider's refusals never slow the mail going to another.** Given the same orders, a
  provider's queue, paces and shares are exactly what they'd be if there were no other provider. The
  compiler checks that orders come only from your controls, or from a saved week.
- In each quarter hour, a provider is offered its receipts before any bulk mail. So bulk mail is
  never tried on a route ahead of a waiting receipt that isn't paused.
- No message goes missing, and none is delivered twice. It stays queued until it's accepted or
  bounced, its recipient is suppressed, or it expires after a day, which paused mail does too. Each
  campaign's counts agree with what's in its queue.
- After each quarter hour, a message is only still waiting if it's paused, it has just been refused,
  or its route's pace or share of the allowance is used up.
- A route makes no more attempts in a quarter hour than its pace, and only its own replies change
  that pace. It falls after a refusal, down to a floor, and rises only after it was used in full
  with no refusal. How far it moves is only tested.

### New addresses

A new address stays new for the whole week, and has a daily allowance that starts again at midnight.
That's split into a share for each provider, and an unused share isn't lent to another, since with
one pot the retries at one provider would slow the rest. Each night a share doubles, holds or
halves. Which days earn a larger share, and which a smaller, is only tested.

Proved (warmup.stet, gate.stet, lane.stet, week.stet):

- **A new address never exceeds its daily allowance.** That counts all of the day's attempts, even
  those that are refused, at every provider and in both streams.
- The allowance starts at 600, and each share starts at its provider's part of that.
- A share changes only at midnight, at most doubles, and grows only if half of it was used.

### Suppressed recipients

A suppression is between one recipient and one customer, so other customers can still write to them.

Proved (gate.stet, lane.stet):

- **A recipient who bounced or complained gets no more mail from that sender, even if it's queued.**
  That covers all of the sender's campaigns and addresses, receipts included.
- Every bounce and complaint suppresses its recipient for good, and nothing else suppresses anyone.
- Their queued mail is dropped within the same quarter hour. Mail that's resent to them is never
  sent, and is dropped in the next one.

### Resending, and late mail

Resend is in a customer's file. It puts a campaign's expired mail back in its providers' queues at
once, in the order in which it expired. The button then goes until more expires, and it's disabled
on Friday evening. Resent mail follows moves and pauses like any other. It gets another day, and can
be resent again if it expires again.

The button covers the same 24 hours as "Dropped, 24 h", and agrees with it until you resend. Mail
for a recipient who has been suppressed since it expired is counted and put back with the rest, and
is then dropped as suppressed.

Proved (lane.stet, week.stet, mail.stet, books.stet, late.stet, outcome.stet):

- A resend puts back all of that campaign's mail that expired in the last 24 hours and hasn't been
  resent since, behind the mail that's waiting. It puts back no other, and the button's number
  counts just that mail.
- A resend changes no pause or address, nor the counts of what was handed in or dropped. The book
  never orders one.
- Mail is on time just when it's accepted within an hour and hasn't been resent.
- "Late receipts" counts those in the queue that aren't paused, and have been resent or have waited
  more than an hour. Its note names the address that the most are now to leave from, and a tie goes
  to the higher on the map.

### Complaints, verdicts and the ranking

A complaint comes two to ten hours after its mail, and the timeline draws a thread between the two.
No campaign or customer has a rate on fewer than 200 messages that are old enough to have earned
complaints. The verdict is the first of these that fits:

| Verdict | When it's given |
|-|-|
| Spoiling | The rate is too far over 0.3% to be bad luck, or there's no rate but six complaints or more. |
| Bouncing | More than 2% bounced, of at least 200 messages. |
| Watch | The rate is over 0.3%. This ranks the same as Bouncing. |
| Clean | There's a rate. |
| Too little to say | There's no rate. |

A test checks that in 20 unattended weeks, the ranking accuses both customers who bought lists, and
nobody else.

Proved (receiver.stet, books.stet, lane.stet, week.stet, evidence.stet, ranking.stet):

- Every complaint is about mail that the provider accepted. It's counted once, under that mail's
  hour, campaign and address, and none is made up. Acceptances, refusals and bounces are counted in
  the same way.
- Six complaints are never "Too little to say", and mail that has no rate is Spoiling just when it
  has six or more. The rest of the table, and the rates themselves, are only tested.
- The ranking lists every customer, in order of verdict and then of rate, and charges each with just
  their own campaigns' complaints.

### Catches and the warning

The tables mark a campaign "Caught" for as long as it's caught. A bought list that has no rate, and
never has six complaints in 24 hours, may go uncaught.

The warning is above the map, except on the opening and Friday screens. The address that it blames
goes by the complaints about the first campaign that it names:

1. If any is about the last 24 hours' mail from the present address of that campaign's stream, it
   says that the customer is spoiling that one.
2. Otherwise it says that they spoiled the address whose mail earned the most in those hours, and
   where the campaign now sends from.
3. If none is about those hours, it says that they spoiled the address whose mail earned the most
   all week, and "still sends from" if that's the present one.

Proved (catches.stet, evidence.stet, week.stet, advice.stet, plan.stet):

- A campaign is caught at the quarter hour when its own verdict becomes Spoiling, whatever its
  customer's is, and even if it's paused. It stays caught until its own verdict is Clean, so too
  little mail to judge doesn't clear it.
- What's caught depends only on the week and your orders. An order never catches or clears a
  campaign by itself, and skipping ahead gives the same catches as going a quarter hour at a time.
- The warning names just the campaigns that are caught and aren't paused, however long ago they were
  caught. The latest catch is first, and a tie goes by title, from A to Z. A move never changes
  which are named.
- The warning picks its address as above, and a tie goes to the higher on the map. It never blames
  one unless the campaign's mail from it earned a complaint.
- A running clock is due to stop just when a campaign that isn't paused becomes caught, or at 09:15
  for one that was caught by Mon 09:00. That it really stops is only tested.

### What's hidden

The providers' opinions, and which lists were bought, stay hidden until Friday evening. A
recipient's name and the amount of mail give nothing away, but you may still be able to guess. A
promotion to a bought or lapsed list has a fixed day, though it starts at the hour that it would
have had that week with an honest list. In week 7 its hour is fixed too. The start times are tested
in all 9,999 weeks.

Proved, or checked by the compiler (app.stet, outcome.stet, package.stet):

- The pacing, the advice and the views can only ask for the secrets through Friday's report, and
  can't run a copy of the week ahead.
- There's no report until the week is over.

These checks wouldn't stop a programmer from adding a new way to read the secrets to receiver.stet,
schedule.stet or mail.stet, or from playing a week to its end in desk.stet, keeper.stet,
playing.stet, journal.stet, outcome.stet or week.stet.

### Friday evening, and a new week

The book acts on the same catches as you see. Resent mail isn't new mail, so it adds nothing to the
totals that Friday's percentages are out of, but it has arrived if it's accepted.

In the diary, a quarter hour's launches come first, and then your orders as you gave them. Of one
stream's moves within a quarter hour, it lists only the last, and none if they end where they began.
Both are tested under generated orders.

New week and Play again offer a random number. Enter starts a week only once you've typed in that
field, so to take the number that's offered, choose Start.

### Saves

The browser keeps your week as its number, the time and your orders, and the page replays it from
those. If the storage is full or blocked, the page says that it couldn't save, and other tabs hear
nothing. Tests check that a replay gives the week that was played, under generated orders, and that
one saved week still ends with the figures that it had before there were resends.

A save from before there were streams still opens, though it plays out differently. Each of its
moves counts as a move of the receipts and then one of the bulk mail.

A save is *damaged* if it can't be read, or if an order is dated before Mon 09:00, after the save's
own time, or earlier than the order before it. The page then opens week 7 afresh, and says so until
you work the clock, give an order or start a week. Opening a dialog or choosing a speed doesn't
count.

Proved (saved.stet, journal.stet):

- A save with a misdated order is refused as it's read. That none is opened some other way is
  checked on every call, and that every sound save is accepted is only tested.
- A save that's accepted opens at its own time, with no order moved to another time.

### Several browser tabs

A browser's tabs share one week. Giving an order, working the clock or opening a dialog in one tab
stops the clock in the others, which then follow it.

If tabs give orders before hearing from each other, they all stand, each at its own quarter hour and
in the order that you gave them, even if a tab has since been closed. Opening a dialog takes none
away. An order stands as it was worded, so two tabs' Isolates can share an address. One that's left
with nothing to do, such as a second resend of the same mail, has no line in the diary.

There are three cases in which an order is *lost*. The tab that confirmed it then says "Another tab
changed the week, so this order was lost:" and the order's words, until you dismiss that.

1. It has a rival, because two tabs send one stream to different addresses, or one pauses what the
   other resumes. In the same quarter hour, the order that you gave later stands. Otherwise both do,
   unless the one that you gave first is later in the week and would undo the other, which is then
   lost.
2. You gave it in a week that you had already replaced in another tab. The orders that you gave
   before starting a week go with no notice.
3. You gave it after a damaged save, and another tab brought the real week back.

A tab can report a lost order after a reload, but not once it's closed. A tab that's still running
an earlier version of the page reports nothing, its orders may be lost or listed twice, and its
Replay may be undone, so reload it.

Proved (sharing.stet, saved.stet, journal.stet):

- When a tab hears from another in the same week, it keeps every order of both, but for one that a
  rival has overruled, which never comes back. Which orders are rivals, which of two different weeks
  is kept, and how an earlier version's save is taken in, are only tested.
- No order is made up, or moved into another week.
- Each confirmed order that's lost is picked out for a notice, unless you started a week after
  giving it. That the notice is shown, that a reload or another tab hears of all your orders, and
  that tabs end up with the same week, are only tested.

## The code

The simulation is in site/src/rules, and has no vars or views. Start at `Lane.advance` in lane.stet,
which is one provider's quarter hour, and read on through its steps. week.stet runs the four lanes
side by side. The terms that their claims use are in lane_specs.stet and week_specs.stet.

The rest of site/src is the page.

| File | What it has |
|-|-|
| app.stet, views/ | These draw the page. |
| desk.stet | This works the clock, the orders and the dialogs. |
| keeper.stet | This holds the week, saves it and follows other tabs. |
| journal.stet | A Journal is what a tab knows of a week: its number, the time and the orders. |
| playing.stet | This keeps a journal and its simulated week in step. |
| sharing.stet | This joins two tabs' journals, and says which tab leads. |
| saved.stet | This has a journal's stored shape, and all the care for earlier versions. |
| copies.stet | This keeps one tab from saving over what another has done. |

Since a saved week is replayed, a change to the simulation changes saved weeks too.

A file's tests are beside it. tabs.tests has those of two tabs, app.tests follows the example above,
and helpers.tests has what the page tests share.

In a window under 768 pixels wide, the map and the timeline are drawn for that width, with narrower
boxes and fewer hour marks (views/pictures.stet). A table of campaigns is cards up to 768 pixels,
and has two lines to a row below 1,280, so that it never scrolls sideways.

The page uses Stet's look, data tables, dialogs, tabs, toasts, shortcuts and icons. It leaves out:

- data_table for the ranking, which is a numbered list whose order is the point.
- menus and combobox, since a plain select is enough for six addresses.
- tooltips, since each explanation is written on the page, where a phone can show it.
- panes and zoomable, since the page scrolls as a whole and its pictures have no finer detail.
