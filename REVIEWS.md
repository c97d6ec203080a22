# Reviews

## 2027-01-08, after Resend (63cc8e7)

One bug, between tabs. I found no way to break the spec's three rules, or the ticket's.

### Bug: a confirmed order is lost if she clicks in another tab soon afterward

**Input.** Run week 7 to Fri 12:00 with no orders, and open the page in a second window. Give that
window the speed of a slower computer, with Chromium's CPU throttling at 4×.

1. In the first window, open Pennywhistle Deals' file, and pause "Flash sale".
2. Half a second later, press "Resend 2,984" on "Daily deals". The page says "Resent “Daily deals”
   by Pennywhistle Deals.", and the save has the order.
3. A second later, in the second window, open Okapi Travel's file, or isolate them.

**The right answer.** The resend stands in both windows. TICKET.md says that it's "kept across
reloads and tabs", and README.md that tabs share the week. She had seen it confirmed before she
turned to the other window, and opening a file isn't even an order.

**What it did.** The resend was gone from the save, with no warning, in all 10 tries. After a
reload, "Daily deals" offered "Resend 2,984" again. The pause was kept. In like tries where the last
order was a pause, that was lost too.

How long she has to wait depends on the computer and the week. With six seconds before step 3,
nothing was lost.

| Second window | Week 7 at Fri 12:00 | Before step 2 | Before step 3 | Lost |
|-|-|-|-|-|
| 6× slower | no orders | 1 s | 1.5 s | 5 of 5 |
| full speed | all bulk mail but Juniper Pets' on Elm since Mon 09:00 | 0.3 s | 0.5 s | 4 of 5 |
| full speed | no orders | 0.15 s | 0.15 s | 4 of 5 |
| full speed | no orders | 0.5 s | 1 s | 0 of 3 |

### For the owner to decide

README.md names the first two, and neither is counted as a bug.

- **Should Resend count mail that can't be sent?** In week 7 with no orders, at Thu 12:45, "Signed
  editions" offers "Resend 892", and 32 of those are for recipients who've since been suppressed.
  None of the 32 is sent, but "Dropped, 24 h" counts them twice, as expired and as suppressed. At
  Thu 13:00 it's 5,954, against 5,922 with no resend.
- **Should a bought list's start day vary?** The two culprits always launch on Monday and Tuesday,
  and on Wednesday and Thursday. Over all 9,999 weeks, 86% of the customers whose two promotions
  start on those days have bought their lists. A returning player can pause the second promotion as
  it starts, without waiting for a complaint.
- **Should the file fit a tablet?** At 800 and 900 pixels wide, Pennywhistle Deals' table on Friday
  evening needs 917, so it scrolls sideways to reach Pause. It fits at 320, 390 and 700.

### What I tried

In the built site, in Chromium alone:

- A week played by Run and Pause, and reloaded on Friday. Shortcuts in a file and held down on
  Friday, odd week numbers, and odd searches of the suppressions.
- Double clicks on each Resend in two files, at 11 widths from 320 to 1,280. Isolate, Resend and
  then Undo. A resend in a save from before the streams.
- A frozen tab, and Back to a cached page after another tab had played on. Both catch up. With the
  storage full, the page says that it couldn't save.
- A save that's damaged while another tab has the real week open. Her first order in the fresh week
  is dropped, and the real week comes back, which an owner could fairly want.

In tests that I didn't commit:

- 40 weeks, all but one with random pauses and moves, and 641 resends in all. The books balanced,
  allowances held, and no mail stayed queued for a suppressed recipient. A resend added just its own
  campaign's mail, once. Expired mail stayed in order, and its count agreed with "Dropped, 24 h"
  until a resend. Each replay gave the same week.
- In weeks 1 to 150, the book beat an empty desk by at least 6 points.
