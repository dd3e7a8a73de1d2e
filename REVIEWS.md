# Reviews

## 2027-01-09, at 871670f

**No bug found.** Aria below is the ticket's: size 8 is 88/68/96, size 10 is 92/72/100, and each point can be taken in 5 cm or let out 2.

### What I tried

- **The built server:** a visitor and another bride on someone's order; figures and dates at their limits; odd names; joining with an invited, disabled or recapitalized address; a mail that the relay put off, across a restart.
- **Thirteen callers at once** for a minute, with four kills. That made 316 orders, 999 restorings, 115 cuts and 628 try-ons. By the histories, each cut was to its bride's latest figures, as confirmed, each cut gown's total added up, and no bride had two uncut orders for a style.
- **The page:** a double click, a lost reply and an offline press on Restore; a cancel and restore under an open Mark as cut; two people editing one chart or date; an old draft of a chart; numbers such as "89,5" and "1,800"; far time zones; 390 pixels wide. A queue of 2,000 gowns opened in Chromium in 1.5 s.
- **An upgrade** from a store that 8e53a6c wrote.

### For the owner to decide

I saw each of these, and the worst is first. The first two and the last matter only if an earlier release saved your data.

1. **A gown from an early release can be cut to figures that she has since replaced.** On 8e53a6c, Ann confirmed Aria at 89/67/96, and then Wren at 92/72/100. After the upgrade both were in the queue, and Aria was marked cut to 89/67/96, with no warning. Had it been canceled and restored, it would have been held. Should such a gown be held too?
2. **A gown that was cut before limits were saved can be promised seam that it lacks.** On 8e53a6c, Di's size 8 was cut with 2 cm to let out at the bust, and the style's limit was then raised to 6. After the upgrade, a try-on at a bust of 94 offered to let it out to 94, for a charge, where 90 was its limit at the cut. Nothing tells the fitter that these limits are a guess. Should it?
3. **A disabled bride's order can be restored and cut without her hearing of it.** Bo confirmed and canceled. A fitter disabled her account, which any staff may do, and restored her order. It joined the queue, and was marked cut, so it can't be canceled. She got no email, then or once an admin had enabled her. NOTES.md says that she's emailed, and gives no exception. Should staff be warned or refused, or should the mail wait for her?
4. **A fitting for another gown closes her request for a check, whatever she asked.** Eve, at 89/67/96, asked "Sleeves?" about Aria, and was then measured for Wren at 89/67/96.1. Aria went back to waiting for her to confirm, so it left the list to measure, and her question is only in its history. Should it stay open until a fitter measures for that gown?
5. **A hold that an earlier release never saved can be lost.** On 8e53a6c, a chart's edit held Bo's gown, she canceled, and the chart was put back. After the upgrade it was restored straight into the queue. Its figures, size and price were those that she had confirmed.

### Too small to call bugs

- A bride whose name is 100 W's pushes every other column of the order book off a screen that's 1,280 pixels wide. The cutter's queue wraps it.
- A zero-width space (U+200B) after a size's name counts as renaming it, and holds its confirmed gowns. An ordinary or no-break space doesn't.

## 2027-01-09, at fb50143

**No bug found.** This looks where the review above didn't, and its five questions still stand. Aria is the same.

### What I tried

- **A shared tablet,** in Chromium on the built server: Back and a second tab after signing out; a session that ends under a half-typed form or an open dialog, and a bride who then signs in; a fitter who is demoted as she reads.
- **Work in progress:** jumping through the browser's history between two brides' forms, and two styles' editors; a question or a cut while a fitter types; two new styles in two tabs; charts of 0, 40 and 41 rows; ten tabs open; a queue left open while the server was down for 95 s.
- **The order book's** sorting, search and style filter, and typing prices in German, French, Arabic and Thai browsers.
- **Mail:** addresses with accents or an apostrophe, and a relay that refuses or hangs on one bride, which didn't delay another's mail.
- **Restarts:** an ADMIN_EMAIL that's disabled, demoted or a bride's; two servers on one folder; a folder that's missing or behind a link; a log that's emptied, removed or has a bit flipped, each of which is refused. With its log cut in half after a kill, it starts with what's left, and logs that.
- **Restoring at the limits** of 50 canceled orders and 100 entries.

I couldn't try backups, since `stet deploy docker` needs a tool that this copy of Stet lacks.

### For the owner to decide

I saw each of these, and the worst is first. None breaks a rule in NOTES.md.

1. **A cut gown can be altered, for a charge, to figures that she has since replaced.** Ann's Aria was cut to 89/67/96 and tried on at 84/63/92. Before she answered, she was measured for Wren at 89/67/96, and confirmed that. Aria still asked her to approve taking in 13 cm for $162.50, and neither her screen nor the cutter's list gave a warning. She approved, it was done, and letting it back out was offered at another $162.50. Even after the fitting for Wren, Aria's try-on form said "Last time it was 84.0 cm." NOTES.md says that nothing recorded for another gown changes a cut one. Should a waiting round say that there are newer figures?
2. **A gown that can't be made to fit is listed like one that fits.** Eve's size 10 was cut to 94/74/102, which is its limit, and tried on at 100/86/108. That calls for no work, so she wasn't emailed or asked anything. The cutter's list said "waiting for the cutter to finish", and Mark as ready's question gave no warning. Her next email was "Your gown is ready". Her order does say that the waist stays 12 cm too tight, if she opens it. Should she be emailed, and the cutter's list show it?
3. **An admin's invitations outlast their being disabled.** Mo, an admin, invited a second address as an admin, and was then disabled. The link still worked, and gave a working admin's account. So someone who is leaving can keep a way back in. Should disabling an admin end their open invitations, or point them out?
4. **A bride isn't told when staff cancel her order or move her date.** A fitter moved Ann's confirmed gown to a year later, and then canceled it, and Ann got no email for either. So unless she looks, she can't know to ask for a mistake to be restored. If an order is restored and canceled again, her last email says that it's restored. Should she be emailed?
5. **Staff aren't told when her email is refused.** A fitting put Ann's gown on hold, and the relay answered "550 mailbox full". The mail was given up after one try, and only the server's log said so. Her order said just that it waits for her. Should it be tried again, or shown to staff?

### Too small to call bugs

- A long link in a request for a check doesn't wrap on the measuring form, which then scrolls sideways at 390 and 820 pixels. The fields stay in view, and the order's own screen wraps it.
- The order book's search finds "1,800" but not "$1,800.00", which is how it shows that price. It doesn't show or search addresses, which is how two brides with one name are told apart.
- "Cut, and being sewn" shows a gown's figures and alterations from the cut, even after a finished round has changed them.
