# The Workroom

A bridal workroom's order form. The cutter lists gown styles, each with a size chart and limits on taking in and letting out. A bride orders one, and a fitter measures her. The app picks the size that needs the least alteration, or says that a custom pattern is required, and lists the alterations and the price. Once the bride confirms, her gown joins the cutter's queue, in wedding date order. After the cut, a fitter can record try-ons, and each round of work that the bride approves is added to her price and to the cutter's list. Staff can restore a canceled order, which carries on from where it left off. NOTES.md has the rules.

Try-ons have three limits:
- Only its bride answers a try-on, however long that takes. Her gown can't be marked ready meanwhile.
- An approved round can't be taken back, even if a figure was mistyped.
- Each try-on takes 0 to 30 cm off the hem, and there's no limit on the sum.

    ADMIN_EMAIL=you@example.com ADMIN_PASSWORD=… stet run --watch    # http://127.0.0.1:8081
    stet prove --thorough && stet test --thorough --scripts          # these need Node 22.15, Chromium and Python 3

Sign in as that admin, list a style under Collection, and invite a fitter and a cutter under People. An admin can do both of their jobs, and can demote or disable any other admin. Brides create their own accounts, with a code that's emailed to them. `stet run` prints mail instead of sending it.

## What's proved

For every chart and every set of measurements:
- A suggested size is on the chart, and needs no more alteration at the bust, waist or hips than the style allows. No other size within those limits needs less in total.
- Of the sizes that need as little, it's the one that's let out least, and then the one that's listed first. So reordering a chart changes it only if another ties with it in both.
- A custom pattern is called for only when no size is within the limits.
- The price is the gown's, plus either the rate for each centimeter altered or the fee for a custom pattern.

For every cut gown and every try-on:
- A round leaves each point within the gown's limits, and as near to her figure as they allow. They count from its size, or for a custom pattern from the figures that it was cut to. They're widened only if it was cut to figures beyond them, and only that far.
- Its charge is the rate for each centimeter altered, hem included, rounded down to the cent. If the gown fits her already and needs no hem, there's no work and no charge.

For every order and every edit of its style's chart:
- A confirmed gown stays confirmed if its suggested size keeps its name and three figures, whichever row that's in, or if it still needs a custom pattern. Otherwise it goes on hold. One that's on hold stays there, even if the chart is put back.
- If its size stays the same in that way, so do its price and all else that a decision from an open screen is checked against.

For every mutation, including any that's added later:
- A gown is marked cut only if its bride has confirmed its latest measurements, with the size and price that they call for under the style's present chart. After that, none of those can change, and it can't be canceled. It's marked ready only once it's cut, and a ready or canceled order's date doesn't move.
- A gown that's marked cut keeps its style's limits from that moment. One from before limits were saved has limits that are saved with its style, and those never change either. However many rounds it has, none takes it beyond them.
- Only a fitter or an admin records a try-on, on a gown that's cut, isn't ready and has no approved round still to be done. Its work starts from what the gown fits after its finished rounds, and is charged at the order's own rate. It waits for her answer just when there's work.
- Only its bride approves or declines a try-on, once, and its work and charge never change. A round is added to her charges just when she approves it, and is never taken off. Only a cutter or an admin marks it done, and only once she has approved it. No gown is ready while a round waits for her or for the cutter.
- A gown joins the cutter's queue, for the first time or from hold, only by its bride's confirming it. A chart's edit puts none there.
- Only staff restore an order, and only one that's canceled. It keeps its wedding date and her last answer. If it had been measured, it has the figures of her latest fitting or try-on, for whichever gown. Canceling and restoring lift no hold, and add one just when what she confirmed is no longer what she'd be offered.
- No order is placed or restored while its bride has another for that style that's uncut and not canceled.
- A fitting or a try-on for any of a bride's gowns leaves none of her uncut gowns with other figures. That it leaves alone those that already have the same figures is only tested.
- Only its bride confirms an order. Only a fitter or an admin changes measurements, apart from a restoring's passing on her latest, and only a cutter or an admin changes a style or marks a gown. Stet's call that changes a role is made in just two places, and in both it takes an admin.
- Stet's call that enables an account is made in one place, where it takes an admin. So is the one that withdraws an invitation, where it takes an admin unless that's for a bride who isn't disabled. That a disabled person has no other way back in is only tested.
- No bride changes another's order or name. An order is never deleted, and keeps the silhouette, neckline, shade and prices that were listed when it was placed. One from before orders kept their looks has a look that's saved with its style, and that never changes either. A style is never removed, and a retired one isn't ordered.
- Each order, fitting, confirmation, question, hold by a chart's edit, new date, cut, try-on, answer to one, finished round, finished gown, cancellation and restoring adds one entry to the order's history, which says what was done, by whom and when. No entry is added for something that didn't happen, and none is rewritten. That a fitting's entry has the fitter's note, and the order in which entries are shown, are only tested.

For today's queries and mutations, whatever is saved:
- Measuring, confirming, questioning, recording, approving or declining a try-on, marking cut, done or ready, and canceling each go through just when that person may do it, the order is at the right step, and their screen is up to date. The one exception is that a bride can't take back her question once the order's history has 100 entries. A bride confirms just the figures that she was shown, and a gown is marked cut to just those that the cutter was shown, which are within its limits with no widening. A try-on is saved with the figures, hem and note that were sent. She answers just the try-on that she was shown, and the cutter marks just the round that she was shown. A fitting or a try-on changes no other gown that's cut. An order is placed with the look and the prices that its bride was shown, and its own screen and every list are sent that look. They're sent its total too, which is its price plus each approved round.
- Restoring goes through just when it's by staff, the order is canceled, their screen is up to date, and she has no other uncut order for its style. It changes nothing on the order but its being canceled, its figures and its hold, and no earlier screen is then up to date. It's back in the queue just when she had confirmed it, it wasn't on hold, and her figures, size and price are still those that she confirmed.
- The cutter's queue has every confirmed, uncut gown once, and no other, with its bride's name and address, its style and the figures that she confirmed. The soonest wedding is first, and gowns for the same day are in the order that they were placed. The lists of gowns on hold, being sewn, to alter, to measure, to confirm, to try on and with a try-on to answer have just their own orders too, in that same order. Each opens for the roles that work from it, and no others.
- Whatever other brides' orders and histories hold, and however many there are, a bride gets the same reply or refusal from every query that's open to her, and from every mutation that can look inside an order. None of those mutations, whoever calls it, lets another bride's order affect a row that she can read.

Where the proofs stop:
- They take Stet's store and sign-in on trust, and that a later id sorts after an earlier one. They end at what an export returns, and say nothing of a call that panics.
- The rules for mutations are about changes, so they don't cover what an earlier release saved. If one left a bride's gowns with different figures, they differ until she's next measured. Each rule is also checked at run time, before a change is saved.
- No rule covers an order's email address or wishes, which no mutation changes, or who may disable an account.
- The privacy proofs name each export that they cover. The compiler refuses a new one that looks inside an order until it's listed in src/main.stet, but it has to be added to src/privacy.stet by hand. So does one that only counts or compares orders, which the compiler doesn't notice, though src/privacy.tests tries every route for that. The proofs don't cover mail, how long a reply takes, or what an id says about when it was made.

## What's only tested

Everything on the page, including the figures that it shows, the order of a queue's rows there, what it says has changed on a gown that's on hold, how much too tight or loose it says a point will stay, that the try-on's form shows the work that's then saved, and that the style editor, the fitter's forms, a bride's address there and in the fitters' lists, the cutter's list of rounds and an order's rounds can be read from 390 to 1920 pixels wide. Also: that a valid order, new date or style is accepted, that an order has its bride's own address, the limits on wedding dates, that there's an end to what she can save by herself, that a stray space doesn't rename a size, who is emailed and that no email has measurements, accounts, people acting at once, lost replies, restarts, and reading what earlier releases saved, including which limits their cut gowns get.

src/privacy.tests compares every route's replies in two worlds that differ in one bride's secret, at several steps of her order. src/model.tests compares the server's lists, rounds, totals, histories and mail with a plain model, over drawn steps. test/busy_year.py takes 500 gowns through the built server. test/upgrade.py starts it on data from before looks and holds were saved, test/upgrade_limits.py on a gown that was cut before limits were, and test/upgrade_restoring.py on orders that were canceled before they could be restored. The staff's lists read every order. With 33,000 saved, the server took 0.04 s for the queue and 0.2 s for the order book, measured by hand. With 18,000 saved, an edit that held 300 gowns took 0.04 s. On a gown with 1,000 rounds, recording, approving and finishing another took 0.01 s. Restoring reads all of its bride's histories, and took 0.24 s when they had 100,000 entries.

## Finding your way

- share/ has what the server and the page both use. Start with sizing.stet, and then rounds.stet for the work after the cut.
- src/ is the server. order.stet has an order's steps, state.stet and the four files named *_rules.stet the rules for saved data, and access.stet who may do what. decisions.stet, privacy.stet and row_specs.stet have only proofs.
- site/src/ is the page, with a file for each screen.
- After changing a saved type, run `stet accept`.

Tables, dialogs, menus, toasts and icons are Stet's own. The size chart's editor is plain fields and not extra/data_table's grid, since a grid checks and saves a cell at a time, and a half-edited chart could put brides' gowns on hold.

## Putting it online
Stet's pages are experimental, and `stet doc KNOWN.pages` lists their known bugs.

For a hosting service, run `stet release --verify --target x86_64-linux-gnu` and then `stet deploy docker`, which adds a Dockerfile and out/backup. Ship everything in out/, and give it these settings. `stet doc DEPLOY BACKUPS` has the rest.
- HOST=0.0.0.0 serves other machines, and PORT is 8080 by default. HOSTS lists the names that people call it by, separated by commas, such as notes.example.com or a router's nas.lan or nas.fritz.box. The server refuses any other, apart from an address or a local name such as localhost.
- STET_BEHIND_PROXY=https says that a proxy in front of it handles TLS. With no proxy, as on a local network, set it to `none`. Passwords and cookies then travel unencrypted.
- DATA is the folder that it saves in, which has to be on a disk that lasts. After the first start, set DATA_THERE=1, so that it won't start empty if that disk is missing. Back it up with `out/backup --from FOLDER --to NEW_FOLDER`, and never with cp. Do that before an upgrade, since an earlier release may not open the data afterward.
- ADMIN_EMAIL and ADMIN_PASSWORD add an admin. Use an address that's yours, since its mail can reset the password. If no admin can sign in, a new address adds another.
- SMTP is the mail relay's HOST:PORT, and SMTP_LOGIN is user:password@HOST if it needs a login. MAIL_FROM is the sender's address, and SITE_URL is where a mail's links lead.
