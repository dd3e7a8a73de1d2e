# Reviews

## 2027-01-09, at 871670f

**No bug found.** Aria below is the ticket's: size 8 is 88/68/96, size 10 is 92/72/100, and each point can be taken in 5 cm or let out 2.

### What I tried

- **The built server:** a visitor and another bride on someone's order; figures and dates at their limits; odd names; joining with an invited, disabled or recapitalized address; a mail that the relay put off, across a restart.
- **Thirteen callers at once** for a minute, with four kills. That made 316 orders, 999 restorings, 115 cuts and 628 try-ons. By the histories, each cut was to its bride's latest figures, as confirmed, each cut gown's total added up, and no bride had two uncut orders for a style.
- **The page:** a double click, a lost reply and an offline press on Restore; a cancel and restore under an open Mark as cut; two people editing one chart or date; an old draft of a chart; numbers such as "89,5" and "1,800"; far time zones; 390 pixels wide. A queue of 2,000 gowns opened in Chromium in 1.5 s.
- **An upgrade** from a store that 8e53a6c wrote.

### For the owner to decide

I saw each of these, and the worst is first. The first two and the last matter only if an earlier release saved your data.

1. **A gown from an early release can be cut to figures that she has since replaced.** On 8e53a6c, Ann confirmed Aria at 89/67/96, and then Wren at 92/72/100. After the upgrade both were in the queue, and Aria was marked cut to 89/67/96, with no warning. Had it been canceled and restored, it would have been held. Should such a gown be held too?
2. **A gown that was cut before limits were saved can be promised seam that it lacks.** On 8e53a6c, Di's size 8 was cut with 2 cm to let out at the bust, and the style's limit was then raised to 6. After the upgrade, a try-on at a bust of 94 offered to let it out to 94, for a charge, where 90 was its limit at the cut. Nothing tells the fitter that these limits are a guess. Should it?
3. **A disabled bride's order can be restored and cut without her hearing of it.** Bo confirmed and canceled. A fitter disabled her account, which any staff may do, and restored her order. It joined the queue, and was marked cut, so it can't be canceled. She got no email, then or once an admin had enabled her. NOTES.md says that she's emailed, and gives no exception. Should staff be warned or refused, or should the mail wait for her?
4. **A fitting for another gown closes her request for a check, whatever she asked.** Eve, at 89/67/96, asked "Sleeves?" about Aria, and was then measured for Wren at 89/67/96.1. Aria went back to waiting for her to confirm, so it left the list to measure, and her question is only in its history. Should it stay open until a fitter measures for that gown?
5. **A hold that an earlier release never saved can be lost.** On 8e53a6c, a chart's edit held Bo's gown, she canceled, and the chart was put back. After the upgrade it was restored straight into the queue. Its figures, size and price were those that she had confirmed.

### Too small to call bugs

- A bride whose name is 100 W's pushes every other column of the order book off a screen that's 1,280 pixels wide. The cutter's queue wraps it.
- A zero-width space (U+200B) after a size's name counts as renaming it, and holds its confirmed gowns. An ordinary or no-break space doesn't.
