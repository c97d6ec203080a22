# Reviews

## 2027-01-08, after Resend (63cc8e7)

One bug, between tabs. I found no way to break the spec's three rules, or the ticket's.

### Bug: a confirmed order is lost if she clicks in another tab soon afterward

**Input.** Run week 7 to Fri 12:00 with no orders, and open the page in a second window. Give that
window the speed of a slower computer, with Chromium's CPU throttling at 4×.

1. In the first window, open Pennywhistle Deals' file, and pause "Flash sale".
2. Half a second later, press "Resend 2,984" on "Daily deals". The page says "Resent “Daily deals”
   by Pennywhistle Deals.", and the save has the order.
3. A second later, in the second window, open Okapi Travel's file, or isolate them.

**The right answer.** The resend stands in both windows. TICKET.md says that it's "kept across
reloads and tabs", and README.md that tabs share the week. She had seen it confirmed before she
turned to the other window, and opening a file isn't even an order.

**What it did.** The resend was gone from the save, with no warning, in all 10 tries. After a
reload, "Daily deals" offered "Resend 2,984" again. The pause was kept. In like tries where the last
order was a pause, that was lost too.

How long she has to wait depends on the computer and the week. With six seconds before step 3,
nothing was lost.

| Second window | Week 7 at Fri 12:00 | Before step 2 | Before step 3 | Lost |
|-|-|-|-|-|
| 6× slower | no orders | 1 s | 1.5 s | 5 of 5 |
| full speed | all bulk mail but Juniper Pets' on Elm since Mon 09:00 | 0.3 s | 0.5 s | 4 of 5 |
| full speed | no orders | 0.15 s | 0.15 s | 4 of 5 |
| full speed | no orders | 0.5 s | 1 s | 0 of 3 |

### For the owner to decide

README.md names the first two, and neither is counted as a bug.

- **Should Resend count mail that can't be sent?** In week 7 with no orders, at Thu 12:45, "Signed
  editions" offers "Resend 892", and 32 of those are for recipients who've since been suppressed.
  None of the 32 is sent, but "Dropped, 24 h" counts them twice, as expired and as suppressed. At
  Thu 13:00 it's 5,954, against 5,922 with no resend.
- **Should a bought list's start day vary?** The two culprits always launch on Monday and Tuesday,
  and on Wednesday and Thursday. Over all 9,999 weeks, 86% of the customers whose two promotions
  start on those days have bought their lists. A returning player can pause the second promotion as
  it starts, without waiting for a complaint.
- **Should the file fit a tablet?** At 800 and 900 pixels wide, Pennywhistle Deals' table on Friday
  evening needs 917, so it scrolls sideways to reach Pause. It fits at 320, 390 and 700.

### What I tried

In the built site, in Chromium alone:

- A week played by Run and Pause, and reloaded on Friday. Shortcuts in a file and held down on
  Friday, odd week numbers, and odd searches of the suppressions.
- Double clicks on each Resend in two files, at 11 widths from 320 to 1,280. Isolate, Resend and
  then Undo. A resend in a save from before the streams.
- A frozen tab, and Back to a cached page after another tab had played on. Both catch up. With the
  storage full, the page says that it couldn't save.
- A save that's damaged while another tab has the real week open. Her first order in the fresh week
  is dropped, and the real week comes back, which an owner could fairly want.

In tests that I didn't commit:

- 40 weeks, all but one with random pauses and moves, and 641 resends in all. The books balanced,
  allowances held, and no mail stayed queued for a suppressed recipient. A resend added just its own
  campaign's mail, once. Expired mail stayed in order, and its count agreed with "Dropped, 24 h"
  until a resend. Each replay gave the same week.
- In weeks 1 to 150, the book beat an empty desk by at least 6 points.

## 2027-01-08, a second look (9224668)

One small bug, in Friday's diary. The code hasn't changed since the review above, so its bug between
tabs is still open, and is the worse of the two.

### Bug: the diary puts an order before the launch that it answered

**Input.** In a fresh week 7, press "+1 hour" 28 times, to Tue 13:00. Open Larkspur Books' file,
where "Signed editions" has just started, with 1 accepted and 41 in queue. Pause it, go on to
Fri 18:00, and read "What really happened".

**The right answer.** The launch comes first, and then the pause. The diary tells the week in order,
and a campaign has no Pause button until it has launched. Some of its mail had already gone.

**What it did.** It says that she paused the campaign, and that it was then launched anyway:

    Tue 13:00 Paused “Signed editions” by Larkspur Books.
    Tue 13:00 Larkspur Books launched “Signed editions” to a bought list.

Isolating Marlow Playhouse at Wed 07:00 is likewise listed before that hour's launch of "Season
pass", whose first mail left from Birch. The times are right, and no score is affected.

### For the owner to decide

None is counted as a bug. The first two follow from the rules in README.md.

- **Should enough complaints catch a campaign, however little of its mail gets through?** A jam can
  keep a bought list under the 200 messages that it takes to be judged. In week 7802 with no orders,
  "Signed editions" runs from Tue 14:00 and earns 33 complaints, but is never caught or named in the
  warning. At Thu 14:00 it has 13 complaints on 209 accepted, and is "Too little to say". One of the
  bought lists is never caught in 249 of the 9,999 weeks if they're unattended, and in 356 by the
  book. Each culprit is still caught for at least one list.
- **Should one Clean quarter hour clear a catch?** In week 8229 with no orders, the bought list
  "First month free" is Clean at Tue 17:00, with no complaints in its 24 hours. The warning goes,
  and the banner only says that mail is backing up. It's caught again by 19:00. A bought list is
  cleared like this in 9 unattended weeks.
- **Should it be harder to replace a week?** With the focus on "New week", two presses of Enter
  0.15 s apart replaced week 7 and its orders with a random week. The page offers no way back.
- **Should "Rows per page" stay?** In week 7 at Thu 13:00, choose the next size up in the Campaigns
  tab. All 27 rows then fit, and the control goes until she leaves that tab and returns.
- The question above about tablets covers a phone on its side too. At 844 by 390 pixels, on
  Tue 15:00, Okapi Travel's file needs a sideways scroll to reach Pause.

### What I tried

In the built site, in Chromium alone:

- About 1,200 random orders, shortcuts and runs of the clock, over four whole weeks. At 98 points, I
  compared the page and any open file with a fresh load of the save. Their words, controls and
  drawings always agreed.
- Double clicks on the buttons that open a file, the help and "New week", at seven window sizes.
  None gave an order. Nor did one on Isolate land on its Undo, at five sizes.
- Undo inside a file, and after closing it. Typing an address's name into a select, shortcuts with
  modifiers held, and replaying a week from the second page of a table.
- With storage blocked, the page plays on and says that it couldn't save. A save that's cut short,
  or from a newer version, doesn't disturb a tab that has the week open.
- A finished week with 2,100 moves opens in 3 s. At 8× with the suppressions showing, the last 15
  hours take 10 s.

In a program that I didn't commit, all 9,999 weeks, both unattended and by the book:

- Nothing panicked, and the book always beat an empty desk, by 3 points at the least (week 424).
- Looked at hourly, each unattended week's ranking accused both culprits, and nobody else.
- An honest or lapsed list was caught in 7 unattended weeks, and in 3 by the book.
