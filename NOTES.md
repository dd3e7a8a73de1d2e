# Notes

## Open questions about the spec

None.

## Rules that must always hold

| Person | Sees | Does |
|-|-|-|
| A visitor | The sign-in form | Joins, as a bride |
| A bride | The styles, and her own orders | Orders a style. On her own order, confirms or questions the measurements and price, approves or declines a try-on, moves the wedding date, or cancels |
| A fitter | Every style, order and account | Enters measurements, records try-ons, moves a wedding date, cancels or restores an order |
| A cutter | The same, and the cutting queue | Lists, edits and retires styles, marks gowns cut and then ready, marks rounds of work done, moves a wedding date, cancels or restores an order |
| An admin | Everything | All that a fitter and a cutter do, gives out roles, and enables accounts |

People:
- No bride can see another's order, measurements, try-ons or email address, or change or answer them.
- Nobody answers for a bride, not even an admin. She confirms or approves just what she was shown.
- Only an admin lets a disabled account back in. Disabling or demoting a working admin leaves no staff invitation that can be used.

Orders:
- An order keeps the prices, silhouette, neckline and shade that its bride was shown when she ordered.
- A bride never has two orders for one style that are both uncut and not canceled.
- An order is never deleted, and its history is never rewritten. Each step is written there once, with who did it and when. That includes a new date, a hold by a chart's edit, and catching up with her latest figures.
- Only a canceled order is restored. It's the same order, with its wishes, wedding date, history and her last answer.

Sizes and prices:
- A suggested size never needs more taking in or letting out, at any point, than the style allows. Of such sizes it needs the least in total, and a custom pattern is required only when there's none. A tie goes to the size that's let out least, which is safer work, and then to the one that's listed first.
- The price is the style's, plus either its rate for each centimeter altered or its fee for a custom pattern. A round costs her order's rate for each centimeter, hem included, and her total adds each one that she has approved. Each charge is rounded down to the cent.

Holds and cutting:
- A bride's latest figures are those of her last fitting or try-on, for whichever gown, and whatever she answers. Each of her uncut gowns that has been measured has those figures, and follows its style's present chart. A canceled order follows neither, and catches up with both as it's restored.
- A confirmed gown goes on hold just when she's measured for it again, or its figures, size, alterations or price are no longer what she confirmed. A size is its name and its three figures, whichever row it's in.
- Only its bride's confirming returns a held gown to the queue, even if the chart is put back, or it's canceled and restored.
- The cutter's queue has every confirmed, uncut gown and no other, with the soonest wedding first.
- A gown is marked cut only against its bride's latest figures, with their size and price, and only while her confirmation of them stands. That's so whichever release saved it.

After the cut:
- The measurements, size and price that a gown was cut to never change, and it can't be canceled or cut again. Nothing that's recorded for another gown changes it.
- However many rounds it has, it's never altered beyond the limits that its style had at the cut. They count from its size, or for a custom pattern, from the figures that it was cut to. If they weren't saved, they're its style's at the upgrade, widened just enough to include those figures.
- A round alters each point from what the gown fits now to her new figure, or as far as the limit. A gown fits the figures that it was cut to, as changed by each finished round.
- No round is charged or marked done unless its bride approved it, and she answers once. Declining costs nothing. No round is approved for figures that she has since replaced, unless she was shown the newer ones.
- No gown is ready while a round waits for her or for the cutter. It needs no try-on to be ready.

## Other rules that a user would notice

Styles:
- A chart gives the body that each size fits, so no ease is added. Its sizes have different names, and one that's typed again with only stray spaces changed keeps its saved spelling.
- A style's new name or description shows on its orders. The editor says that a new look is for new orders only, and an order is refused if the look or prices changed while its form was open.
- A retired style can't be ordered, and leaves the brides' collection. Its orders carry on.
- What's typed in the style editor stays on that device, for that account, until it's saved or canceled.

Orders:
- A wedding date can be moved until the gown is ready, with no new confirmation. A date that has passed is flagged, and the order can still be worked on.
- In every list that the staff work from, the soonest wedding is first, and gowns for one day are in the order that they were first placed.
- Until the cut, a bride can ask for her measurements to be checked, which withdraws any confirmation and puts her back on the fitters' list. A fitting for that gown answers her request, and so do any newer figures that it's given.
- Once she has answered, or an order has been restored, no decision from an earlier screen is saved, even if the gown has come back to how that showed it. A chart's edit that keeps her size, or her custom pattern, leaves open screens working.
- A fitter's note is shown to the bride. Her other gowns that get the new figures each get an entry, but not the note. As the server starts, it gives her latest figures to any gown that an earlier release left with older ones, with an entry by "The Workroom".
- An order on hold shows what she confirmed, what she's offered now, and each alteration that differs between two sizes. If nothing differs, it says why, and still asks her to confirm.
- Further edits of a held gown's chart add no entry. Nor is there one for a hold from before holds were saved, which still waits for its bride.
- Staff restore an order from its own screen, however long ago and however often it was canceled, even if its style is retired or its date has passed. A canceled order tells its bride that she can ask for that. The one entry gives any newer figures, and says if it came back on hold.
- Ordering or restoring a second uncut gown of one style is refused with the reason.

Try-ons:
- A try-on has her three figures, the hem and an optional note. It can be recorded from the cut until the gown is ready, except while an approved round waits for the cutter. Its form gives her latest figures as "Last time".
- A new try-on replaces one that she hasn't answered. It needs her answer just when it calls for work, even at a rate of $0.
- A cut gown waits for a fitter until its first try-on, for its bride while one needs her answer, and otherwise for the cutter. Her order and the staff's lists say which. Fitters have a list for each of the first two, and the cutter has one of approved rounds, with the work at each point and the hem.
- An order shows its latest try-on, but work that she declined is only in the history. The order book's price is her total.
- If her latest figures differ from a waiting round's, its order, the cutter's list of rounds and the question before marking it done each warn with both sets. A screen without the present warning can do anything but approve.
- If she's beyond a limit, she and the staff are told how much too tight or loose that point will stay, and the gown can still be marked ready. "Cut, and being sewn" and the question before marking it ready give that too, with what it fits now and how that differs from its size. They count a waiting round as done, and declined work as not done.

Mail:
- A bride is emailed a link when an uncut gown of hers is measured or gets new figures, when a chart's edit takes it out of the queue, when a try-on calls for work or finds her beyond a limit, when it's ready, when it's restored, and when anyone else cancels it or moves its date. Each is one email for each gown, which says if she has to confirm, and never has her measurements.
- An order's emails go out in turn, so one that the relay puts off delays the later ones.

People:
- Staff can invite brides, and disable those below them, in the order bride, fitter, cutter, admin. Admins can also demote or disable each other.
- Any staff can withdraw a bride's invitation. Only an admin can withdraw that of staff or of someone who is disabled, and other staff aren't offered that, or Enable.
- Disabling or demoting an admin, unless they have yet to accept their own invitation, withdraws every open staff invitation, whoever sent it, apart from those of disabled people. Whoever did it is shown each name, address and role, until they leave the screen. Demoting a disabled admin does this too, but disabling them again doesn't.

Screens:
- The fitters' lists and forms show a bride's whole email address with her name. The cutter's lists show each gown's silhouette, neckline and shade.
- Those addresses, the try-on's form and lists, an order's rounds and the style editor's figures can be read in full from 390 pixels wide. The editor never scrolls sideways up to 1920, and from 820 it shows a size's name such as "Petite 10" in full.
