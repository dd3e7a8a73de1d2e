# Notes

## Open questions about the spec

None.

## Rules that must always hold

Who may see and do what:

| Person | Sees | Does |
|-|-|-|
| A visitor | The sign-in form | Joins, as a bride |
| A bride | The styles, and her own orders | Orders a style. On her own order, confirms or questions the measurements and price, approves or declines a try-on, moves the wedding date, or cancels |
| A fitter | Every style, order and account | Enters measurements, records try-ons, moves a wedding date, cancels or restores an order |
| A cutter | The same, and the cutting queue | Lists, edits and retires styles, marks gowns cut and then ready, marks rounds of work done, moves a wedding date, cancels or restores an order |
| An admin | Everything | All that a fitter and a cutter do, gives out roles, and enables accounts |

- Only an admin lets a disabled account back in, whatever its role and whoever disabled it.
- Disabling or demoting a working admin leaves no staff invitation that can be used.
- A suggested size never needs more taking in or letting out, at the bust, waist or hips, than the style allows.
- Of the sizes that can be altered to fit, the suggested one needs the least alteration in total. A custom pattern is required only when there's no such size.
- If sizes tie, the one that's let out least is suggested, since taking in is safer work. After that, it's the one that's listed first.
- A gown is marked cut only against its bride's latest measurements, with their size and price, and only while her confirmation of them stands. That's so whichever release saved it.
- If a bride is measured again after she has confirmed, her gown is on hold until she confirms the newest set. That's so whichever of her gowns she came in for, and for a try-on too, whatever she answers to it.
- Every uncut gown follows its style's present chart and limits. An edit puts a confirmed gown on hold if, and only if, it changes her size, alterations or price.
- A gown on hold returns to the cutter's queue only by its bride's confirming it, whatever the chart does afterward, and even if it's canceled and restored.
- A size is its name and its three figures, whichever row it's in. If an edit leaves a bride with the same size, or still needing a custom pattern, she gets no email, and a screen that was opened before it can still confirm the gown or mark it cut.
- Nobody confirms for a bride, not even an admin. She confirms just the measurements, size and price that she was shown.
- No bride can see another's order, measurements, try-ons or email address, or change or answer them.
- The price is the style's, plus either a rate for each centimeter of alteration or a fee for a custom pattern. The cutter sets all three.
- A bride keeps the prices that were listed when she ordered.
- An order's silhouette, neckline and shade are those that its bride was shown when she ordered, and never change.
- Once a gown is cut, the measurements, size and price that it was cut to never change, and it can't be canceled or cut again. Nothing that's recorded for another gown changes it.
- However many rounds it has, a cut gown is never altered beyond the limits that it was cut with. Those are its style's at the cut. They count from the size that it was cut from, or for a custom pattern, from the figures that it was cut to.
- A gown that was cut before limits were saved has those that its style had at that upgrade, widened where needed to include the figures that it was cut to.
- A round alters each point from what the gown fits now to her new figure, or as far as the limit. A gown fits the figures that it was cut to, as changed by each finished round.
- A round costs her order's own rate for each centimeter altered, hem included, rounded down to the cent. Her total is the price that the gown was cut at, plus each approved round.
- No round is charged or marked done unless its bride approved just that work and charge. She answers once, and only the try-on that she was shown. Declining costs nothing, and leaves the gown as it is.
- No round is approved for figures that she has since replaced, unless she was shown the newer ones.
- No gown is ready while a round waits for her answer or for the cutter. It needs no try-on to be ready.
- The cutter's queue has every confirmed, uncut gown and no other, with the soonest wedding first.
- Only staff restore an order, and only one that's canceled. It's the same order, with the look and prices that it was placed with, and its wishes, wedding date, history and her last answer.
- A restored order that had been measured has its bride's latest figures, whichever gown's fitting or try-on they're from. If she had confirmed it, it's back in the queue, unless it was on hold, or her figures, size, alterations or price are no longer what she confirmed. Then it's on hold.
- A bride never has two orders for one style that are both uncut and not canceled.
- An order is never deleted, and its history is never rewritten.
- Each order, fitting, answer, hold by a chart's edit, catching up with her latest figures, new date, cut, try-on, finished round, finished gown, cancellation and restoring is written in the order's history, once, with who did it and when.

## Other rules that a user would notice

- A wedding date is from today (in UTC) to five years ahead when it's entered. An order whose date has since passed is flagged, and can still be worked on.
- Moving the wedding date doesn't undo a confirmation. It can be moved until the gown is ready.
- Gowns for the same day are queued in the order that they were first ordered, even if they've been restored.
- While a bride's order for a style is uncut and not canceled, ordering that style again, or restoring another of her orders for it, is refused with the reason.
- Staff restore an order from its own screen, however long ago it was canceled, and as often as it's canceled. A retired style or a wedding date that has passed doesn't prevent it. A canceled order tells its bride that she can ask for that.
- A canceled order follows no fitting and no chart until it's restored, so a change that was undone meanwhile doesn't put it on hold. The restoring's one entry in the history gives any newer figures, and says if it came back on hold. Newer figures also answer her request for a check.
- Once an order has been restored, no decision from an earlier screen is saved, even if it has been canceled again.
- A bride who has 50 canceled orders can't place another.
- Once an order's history has 100 entries, only staff can move its date, and a bride who asks for a check has to be measured again before she confirms.
- Until her gown is cut, a bride can ask for her measurements to be checked. That withdraws any confirmation, and puts her back on the fitters' list.
- Once a bride has confirmed or questioned, no decision from an earlier screen is saved, even if the gown has come back to how that showed it.
- The fitters' lists, the measuring form and the try-on's form show the bride's email address with her name, in full, from 390 pixels wide up.
- The cutter's lists show each gown's silhouette, neckline and shade.
- A bride is emailed a link when she's been measured, when a chart's change puts her gown on hold, when a try-on calls for work or finds her beyond a limit, when it's ready, when her order is restored, and when anyone else cancels it or changes its date. That's one email, which says if she has to confirm. No email has her measurements.
- An order's emails go out in turn, so one that the relay puts off delays the later ones for that order.
- A fitter's note is shown to the bride. Measuring again for a gown always needs a new confirmation of it, even if the figures are the same.
- A fitting or a try-on also replaces the figures on her other uncut gowns, if theirs differ. Each gets an entry in its history and an email, but not the fitter's note. One that hasn't been measured still waits for a fitter.
- As the server starts, any uncut, measured gown that isn't canceled catches up with its bride's latest figures, if an earlier release left it with older ones. As after a fitting, it's on hold if she had confirmed it, and any request for a check is answered. She gets one email for it, and its history gets one entry, by "The Workroom".
- An order on hold shows its bride and staff what she confirmed before, and what she's offered now. If both name a size, it lists each point whose alteration differs, as it was and as it is. If nothing differs, because she was measured again or the chart was put back, it says so, and still asks her to confirm.
- A try-on has her three figures, 0 to 30 cm to take off the hem, and an optional note that she sees. One can be recorded from the cut until the gown is ready, except while an approved round waits for the cutter.
- A new try-on replaces one that she hasn't answered. One that calls for no work needs no answer. Work needs her answer even if her rate is $0.
- While a round waits for her or the cutter, and her latest figures from any gown differ from its try-on's, its order warns her and the staff with both sets. So do the cutter's list of rounds and the question before marking it done. The round's work and charge don't change. A screen that doesn't show the present warning can't approve, but can still decline, record a try-on or mark the round done.
- "Last time" on the try-on's form is her latest figures, from any gown.
- If she's beyond a limit, she and the staff are told how many centimeters too tight or too loose that point will stay.
- "Cut, and being sewn" and the question before marking a gown ready each give what it fits now, how that differs from its size, and how much too tight or too loose each point will stay for its latest try-on, once any waiting round is done. Declined work counts as not done. A gown that won't fit can still be marked ready.
- A cut gown waits for a fitter until its first try-on, for its bride while one needs her answer, and otherwise for the cutter, to do an approved round or to finish it. Declining doesn't put it back on the fitters' list. Her order and the staff's lists say which.
- Fitters have lists of the cut gowns with no try-on yet, and of the brides who have yet to answer one. The cutter has a list of approved rounds, with the work at each point and the hem. The soonest wedding is first in each.
- An order shows its latest try-on. If she declined it, its work is shown only in the history.
- The order book's price is the total, with approved rounds.
- The try-on's form, its lists and an order's rounds can be read from 390 pixels wide up.
- A change to a style's name or description shows on its orders too, and doesn't undo a confirmation.
- A new silhouette, neckline or shade is for new orders only. It holds no gown and sends no email, and the style editor says so.
- An order is refused if the style's look or prices changed while its form was open.
- An order from before orders kept their looks has the one that its style had at that upgrade.
- If a size's name is typed again with only stray spaces added or removed, it keeps its saved spelling, and no gown goes on hold.
- Reordering a chart can change a bride's size, and so put her gown on hold, only if two sizes tie for her in both total alteration and letting out.
- While a gown is on hold, further edits of its chart send no email and add nothing to its history.
- A gown that was on hold before holds were saved waits for its bride too. Its history has no entry for that hold, since who made the edit wasn't saved. If an earlier release canceled it, nothing records the hold, so it's restored on hold only if it still differs from what she confirmed.
- A retired style can't be ordered, and brides no longer see it in the collection. Orders for it carry on.
- Lengths are in centimeters to one decimal place, and prices are in US dollars. A chart gives the body measurements that each size fits, so no ease is added.
- A measurement is from 40 to 250 cm, which catches most that are typed in inches. A limit on taking in or letting out is from 0 to 30 cm.
- A chart has 1 to 40 sizes, each with a different name.
- The charge for alterations before the cut is also rounded down to the cent.
- Staff can invite brides, and disable the accounts of those below them, in the order bride, fitter, cutter, admin. Admins can also demote or disable each other.
- Disabling or demoting an admin who has accepted their invitation, or never needed one, withdraws every open staff invitation, whoever sent it. Whoever did that is shown each name, address and role, until they leave the screen. Brides' invitations and disabled people stay as they are. Demoting an admin who is already disabled does this too, but disabling them a second time doesn't.
- Any staff can withdraw a bride's invitation. Only an admin can withdraw that of a fitter, a cutter, an admin or someone who is disabled. Other staff aren't offered that, or Enable.
- What's typed in the style editor stays on that device, for that account, until it's saved or canceled.
- From 390 to 1920 pixels wide, the style editor shows every figure in full, with no scrolling sideways. From 820 up, it shows a size's name such as "Petite 10" in full too.
