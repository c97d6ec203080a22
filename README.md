# Sender Reputation Desk

A console for outgoing mail, with a simulated week to work through. Eight customers share a few
addresses. Four invented providers keep a hidden opinion of each address, and answer with
acceptances, refusals and bounces, and with complaints two to ten hours later. The desk paces each
route and builds up new addresses. You find out who is spoiling an address, and deal with them.

It's a web page with no server, written in Stet. Stet's pages are experimental.

    stet run --watch                  # serves the page, and prints its address
    stet prove --thorough
    stet test --thorough --scripts

## Using it

Press **Run**. The ranking charges each complaint to the mail that earned it, and the timeline draws
a thread between the two. The clock stops when a campaign is caught. **Isolate** a customer on a
spare address, or choose their name to **pause** a campaign or move them. The tabs show each route's
pace, the allowances and the suppressed recipients, and `?` opens the help.

The warning above the map goes by its campaign's complaints, over the same 24 hours of mail as the
ranking. If any is about mail from the customer's present address, it says that they're spoiling
that one. Otherwise it says that they spoiled the address whose mail earned the most, and where they
send from now. A tie goes to the address that's higher on the map.

On Friday evening you see the hidden opinions, and how much wanted mail you got through, beside the
same week played by the book and left unattended. The browser keeps your week, and its tabs share it.

## Where the brief is silent

- An allowance counts every attempt, even one that's refused, and starts again at midnight.
- It's split into a share for each provider, and a share that's unused isn't lent to another. With
  one pot, retries at one provider would slow the rest. A share starts at the provider's part of
  600, and doubles, holds or halves each night. A new address stays new for the whole week.
- A suppression covers all of one customer's campaigns and addresses, receipts included, and can't
  be lifted. Other customers can still write to that recipient.
- Mail expires after a day in the queue, even if it's paused. A move takes queued mail along.
- A campaign isn't judged on fewer than 200 messages that are old enough to have earned complaints.
  So its warning can lapse a day later, if refusals or a new address's allowance let little through.

## The rules, and what's proved

The claims are in site/src/rules. They hold whatever the providers answer and whatever you order,
for every call that returns. That the page never panics is only tested.

**A recipient who bounced or complained gets no more mail from that sender, even if it's queued.**
Every bounce and complaint that a provider reports suppresses its recipient for good, and no later
message from that sender to them gets a pass. Providers take nothing but passes. Their queued mail
is gone by the end of the same quarter hour. (gate.stet, lane.stet)

**A new address never exceeds its daily allowance.** The attempts that it has made today, at all
the providers together, are within the allowance. A share only changes at midnight, at most doubles,
and only grows if half of it was used. The gate holds back no mail except for these first two rules.
(warmup.stet, gate.stet, week.stet)

**One provider's refusals never slow the mail going to another.** Given the same orders, what
happens to one provider's mail in each quarter hour is exactly the same whatever state the other
providers are in. That covers its queue, its paces and its shares of the allowances. (week.stet)

**The warning never blames an address unless the named campaign's mail from it earned a complaint.**
Going by the books, it picks just the address described above, and never names a paused campaign.
Entering complaints in the books, choosing the 24 hours and the wording are only tested. (advice.stet)

**Moving a customer never silences the warning.** If there's a warning just before a move, there's
one just after it, though an offender who still shares an address comes before one who's alone. That
says nothing of later hours, whose mail is judged afresh. (advice.stet)

Also proved:

- The rule for a route's next pace lowers it after a refusal, down to a floor, and raises it only
  after it was used in full with no refusal. That routes keep to their pace is only tested.
- Mail leaves only if the plan doesn't have it paused, and only from the address that the plan
  gives. That your orders change the plan correctly is only tested.
- The ranking lists every customer, each with just the complaints that the books have under their
  campaigns. Entering them in the books, the rates, the verdicts and the order are only tested.

## What's only tested

- Mail does get sent, refused mail is retried, and no message goes missing, under generated orders.
- How the providers behave, and which days earn a larger share.
- In 20 unattended weeks, the ranking accuses both customers who bought lists, and nobody else.
- All that the page shows and does. Page tests read back its figures, tables and drawings, and try
  reloads, two tabs, damaged saves, a phone's width and random use.

## The code

site/src/rules has the simulation, with no vars or views: start at lane.stet. desk.stet has the
page's state, and site/src/views draws it. Only the week's number, the time and your orders are
saved, and the week is replayed from those, so a change to the simulation changes saved weeks too.

The page uses Stet's look, data tables, dialogs, tabs, toasts, shortcuts and icons. It leaves out:

- data_table for the ranking, which is a numbered list whose order is the point.
- menus and combobox, since a plain select is enough for six addresses.
- tooltips, since each explanation is written on the page, where a phone can show it.
- panes and zoomable, since the page scrolls as a whole and its pictures have no finer detail.
