# Notes

## Open questions about the spec

1. **May other staff withdraw the invitation of a bride who is disabled?** They may withdraw a bride's invitation, but only an admin lets a disabled account back in. Withdrawing frees her address, so that she could join or be invited again. We leave that one to an admin.
2. **Should the cutter's queue show each gown's look?** Two gowns of one style can now differ, and the queue names only the style. An order's own screen, where it's marked cut, has its look. The style's screen has the look for new orders.

## Rules that must always hold

Who may see and do what:

| Person | Sees | Does |
|-|-|-|
| A visitor | The sign-in form | Joins, as a bride |
| A bride | The styles, and her own orders | Orders a style. On her own order, confirms or questions the measurements and price, moves the wedding date, or cancels |
| A fitter | Every style, order and account | Enters measurements, moves a wedding date, cancels an order |
| A cutter | The same, and the cutting queue | Lists, edits and retires styles, marks gowns cut and then ready, moves a wedding date, cancels an order |
| An admin | Everything | All that a fitter and a cutter do, gives out roles, and enables accounts |

- Only an admin lets a disabled account back in, whatever its role and whoever disabled it.
- A suggested size never needs more taking in or letting out, at the bust, waist or hips, than the style allows.
- Of the sizes that can be altered to fit, the suggested one needs the least alteration in total. A custom pattern is required only when there's no such size.
- If sizes tie, the one that's let out least is suggested, since taking in is safer work. After that, it's the one that's listed first.
- A gown is marked cut only against its latest measurements, size and price, and only while its bride's confirmation of them stands.
- If a bride is measured again after she has confirmed, her gown is on hold until she confirms the newest set. That's so whichever of her gowns she came in for.
- Every uncut gown follows its style's present chart and limits. An edit puts a confirmed gown on hold if, and only if, it changes her size, alterations or price.
- A gown on hold returns to the cutter's queue only by its bride's confirming it, whatever the chart does afterward.
- A size is its name and its three figures, whichever row it's in. If an edit leaves a bride with the same size, or still needing a custom pattern, she gets no email, and a screen that was opened before it can still confirm the gown or mark it cut.
- Nobody confirms for a bride, not even an admin. She confirms just the measurements, size and price that she was shown.
- No bride can see another's order, measurements or email address, or change them.
- The price is the style's, plus either a rate for each centimeter of alteration or a fee for a custom pattern. The cutter sets all three.
- A bride keeps the prices that were listed when she ordered.
- An order's silhouette, neckline and shade are those that its bride was shown when she ordered, and never change.
- Once a gown is cut, its measurements, size and price never change, and it can't be canceled or cut again.
- The cutter's queue has every confirmed, uncut gown and no other, with the soonest wedding first.
- An order is never deleted, and its history is never rewritten.
- Each order, fitting, answer, hold by a chart's edit, new date, cut, finished gown and cancellation is written in the order's history, once, with who did it and when.

## Other rules that a user would notice

- A wedding date is from today (in UTC) to five years ahead when it's entered. An order whose date has since passed is flagged, and can still be worked on.
- Moving the wedding date doesn't undo a confirmation. It can be moved until the gown is ready.
- Gowns for the same day are queued in the order that they were ordered.
- A bride can't order a style again while her order for it is uncut and not canceled.
- A bride who has 50 canceled orders can't place another.
- Once an order's history has 100 entries, only staff can move its date, and a bride who asks for a check has to be measured again before she confirms.
- Until her gown is cut, a bride can ask for her measurements to be checked. That withdraws any confirmation, and puts her back on the fitters' list.
- Once a bride has confirmed or questioned, no decision from an earlier screen is saved, even if the gown has come back to how that showed it.
- The fitters' two lists and the measuring form show the bride's email address with her name, in full, from 390 pixels wide up.
- A bride is emailed a link when she's been measured, when a chart's change puts her gown on hold, and when it's ready. No email has her measurements.
- A fitter's note is shown to the bride. Measuring again for a gown always needs a new confirmation of it, even if the figures are the same.
- A fitting also replaces the figures on her other uncut gowns, if theirs differ. Each gets an entry in its history and an email, but not the fitter's note. One that hasn't been measured still waits for a fitter.
- An order on hold shows its bride and staff what she confirmed before, and what she's offered now. If both name a size, it lists each point whose alteration differs, as it was and as it is. If nothing differs, because she was measured again or the chart was put back, it says so, and still asks her to confirm.
- A change to a style's name or description shows on its orders too, and doesn't undo a confirmation.
- A new silhouette, neckline or shade is for new orders only. It holds no gown and sends no email, and the style editor says so.
- An order is refused if the style's look or prices changed while its form was open.
- An order from before orders kept their looks has the one that its style had at that upgrade.
- If a size's name is typed again with only stray spaces added or removed, it keeps its saved spelling, and no gown goes on hold.
- Reordering a chart can change a bride's size, and so put her gown on hold, only if two sizes tie for her in both total alteration and letting out.
- While a gown is on hold, further edits of its chart send no email and add nothing to its history.
- A gown that was on hold before holds were saved waits for its bride too. Its history has no entry for that hold, since who made the edit wasn't saved.
- A retired style can't be ordered, and brides no longer see it in the collection. Orders for it carry on.
- Lengths are in centimeters to one decimal place, and prices are in US dollars. A chart gives the body measurements that each size fits, so no ease is added.
- A measurement is from 40 to 250 cm, which catches most that are typed in inches. A limit on taking in or letting out is from 0 to 30 cm.
- A chart has 1 to 40 sizes, each with a different name.
- The charge for alterations is rounded down to the cent.
- Staff can invite brides, and disable the accounts of those below them, in the order bride, fitter, cutter, admin. Admins can also demote or disable each other.
- Any staff can withdraw a bride's invitation. Only an admin can withdraw that of a fitter, a cutter, an admin or someone who is disabled. Other staff aren't offered that, or Enable.
- What's typed in the style editor stays on that device, for that account, until it's saved or canceled.
- From 390 to 1920 pixels wide, the style editor shows every figure in full, with no scrolling sideways. From 820 up, it shows a size's name such as "Petite 10" in full too.
