# The Workroom

A bridal workroom's order form. The cutter lists gown styles, each with a size chart and limits on taking in and letting out. A bride orders one, and a fitter measures her. The app picks the size that needs the least alteration, or says that a custom pattern is required, and lists the alterations and the price. Once the bride confirms, her gown joins the cutter's queue, in wedding date order. After the cut, a fitter can record try-ons, and each round of work that the bride approves is added to her price and to the cutter's list. Staff can restore a canceled order, which carries on from where it left off. NOTES.md has the rules.

Try-ons have three limits:
- Only its bride answers a try-on, however long that takes. Her gown can't be marked ready meanwhile.
- An approved round can't be taken back, even if a figure was mistyped.
- Each try-on takes 0 to 30 cm off the hem, and there's no limit on the sum.

    ADMIN_EMAIL=you@example.com ADMIN_PASSWORD=… stet run --watch    # http://127.0.0.1:8081
    stet prove --thorough && stet test --thorough --scripts          # these need Node 22.15, Chromium and Python 3

Sign in as that admin, list a style under Collection, and invite a fitter and a cutter under People. An admin can do both of their jobs, and can demote or disable any other admin. Brides create their own accounts, with a code that's emailed to them. `stet run` prints mail instead of sending it.

Disabling or demoting an admin withdraws every open staff invitation, and People lists them so that you can send them again. Accounts that were already accepted stay, even ones that this admin invited, so look through People for any that shouldn't. If an earlier release disabled or demoted an admin, look for their open invitations too.

## What's proved

These are about the server. Everything on the page is only tested.

### Sizes and prices, for any chart and measurements

- A suggested size is on the chart, and needs no more alteration at the bust, waist or hips than the style allows. No other size within those limits needs less in total.
- A tie goes to the size that's let out least, and then to the one that's listed first. Only then does the order of a chart's rows matter.
- A custom pattern is called for just when no size is within the limits.
- The price is the gown's, plus either the rate for each centimeter altered or the fee for a custom pattern.
- A round of work after the cut brings each point as near to her figure as the gown's limits allow. Those count from its size, or for a custom pattern, from the figures that it was cut to.
- She counts as beyond a limit just when the gown can't be altered to her figures.
- A round costs the rate for each centimeter altered, hem included. If the gown fits her already and needs no hem, there's no work and no charge.
- Charges are rounded down to the cent.
- Editing a chart puts a confirmed gown on hold just when it changes her size: its name, its three figures, or whether she needs a custom pattern. Otherwise her price is the same too, and a screen that's already open still works.

### What can be saved, today or by any feature that's added later

Orders:
- An order is never deleted, and keeps the silhouette, neckline, shade and prices that were listed when it was placed.
- A style is never removed, and a retired one can't be ordered.
- No order is placed or restored while its bride has another for that style that's uncut and not canceled.
- The wedding date of a ready or canceled order doesn't move.

Measuring and cutting:
- After a fitting or a try-on for any of a bride's gowns, none of her uncut gowns has other figures.
- A gown first joins the cutter's queue, or comes off hold, only when its bride confirms it. Putting a chart back doesn't do it.
- A gown is marked cut only if it has the figures of its bride's latest fitting or try-on, for whichever gown and whichever release saved them. She has to have confirmed those, with the size and price that they call for under the present chart. After that, none of those can change, and it can't be canceled.

After the cut:
- A gown keeps the limits that its style had at the cut, and no number of rounds takes it beyond them.
- A try-on is only for a gown that's cut, isn't ready and has no approved round still to be done.
- Its work starts from what the gown fits after its finished rounds, and is charged at the order's own rate. Neither the work nor the charge ever changes.
- A try-on waits for her answer just when there's work, and she answers once. A round is charged just when she approves it, and the charge is never taken off. Only an approved round is marked done.
- A gown is marked ready only once it's cut, and no round waits for her or for the cutter.

Restoring:
- Only a canceled order is restored. It keeps its wedding date and her last answer.
- If it had been measured, it gets the figures of her latest fitting or try-on, for whichever gown.
- Canceling and restoring never lift a hold. They add one just when what she confirmed is no longer what she'd be offered.

Who does what:
- Only its bride confirms an order or answers its try-on. No bride changes another's order or name.
- Only a fitter or an admin enters measurements or records a try-on.
- With nobody signed in, the server can give an uncut gown its bride's latest figures in place of older ones, which holds it if she had confirmed it.
- Only a cutter or an admin changes a style, marks a gown cut or ready, or marks a round done.
- Only staff restore an order.
- Only an admin changes a role, enables an account, or withdraws the invitation of staff or of someone who is disabled.

History:
- Each step of an order adds one entry, which says what was done, by whom and when. NOTES.md lists the steps.
- No entry is added for something that didn't happen, and none is rewritten.

### What today's features do

Decisions:
- Measuring, confirming, asking for a check, recording or answering a try-on, marking cut, done or ready, canceling and restoring each go through just when that person may do it, the order is at the right step, and their screen is up to date.
- That has three exceptions. A bride can't take back her request for a check once the order's history has 100 entries, an order isn't restored while she has another uncut one for its style, and a gown isn't marked cut while she has newer figures.
- A round is approved only if it's for her latest figures, or her screen had those as its warning. To approve, a screen is up to date only if it has the present warning.
- What's saved is what that person was shown: the look and prices that she orders, the figures that she confirms or the cutter cuts to, and the round that she answers or the cutter marks done.
- A fitting is saved with the figures that were sent, and a try-on with its figures, hem and note. Neither changes another gown that's cut.
- Restoring changes nothing on the order but its being canceled, its figures and its hold. It's back in the queue just when she had confirmed it, it wasn't on hold, and her figures, size and price are still those that she confirmed. Any screen from before is then out of date.

Lists:
- The cutter's queue has every confirmed, uncut gown once, and no other. The soonest wedding is first, and gowns for the same day are in the order that they were placed.
- The cutter's other lists and the fitters' lists each have just the gowns that belong there, in that same order. Each opens only for the roles that work from it.
- Those lists, and an order's own screen, get each gown's bride, address, style, look, date, figures, size and total as they're saved. The total is its price plus each approved round.
- While a round waits, its order is sent her latest figures as a warning just when they differ from its try-on's. So is the cutter's list of rounds.
- The order book and a bride's "My gowns" are meant to have the same, but that's only tested.

Privacy:
- Whatever a bride looks at, or tries to do to an order, she gets the same reply or refusal no matter what other brides' orders hold, or how many there are.
- Nobody's work on an order or a chart copies anything from one bride's order to where another can read it.

### Where the proofs stop

- They take Stet's store and sign-in on trust, and that a later id sorts after an earlier one. They say nothing of a call that panics.
- The rules for saving are about changes, and each is also checked before a change is saved. They don't cover what an earlier release saved:
  - If it left an uncut gown with older figures than her latest, that can't be cut. That a start finds each such gown and brings it up to date is only tested.
  - If it saved no look for an order, or no limits for a cut gown, those are the style's at the upgrade, which may not be the original ones. They never change after that. The limits are widened just far enough to include the figures that the gown was cut to.
- No rule covers who may disable an account, or an order's email address or wishes, which nothing changes today.
- The privacy proofs don't cover mail, what a start brings up to date, how long a reply takes, or what an id says about when it was made. A new query or mutation isn't covered until it's added to src/privacy.stet. The compiler notices one that looks inside an order. For one that only counts or compares orders, there's just src/privacy.tests.

## What's only tested

- **The page:** every figure that it shows, the order of a queue's rows, what it says has changed on a gown that's on hold, how much too tight or loose it says a point will stay, and that it shows the warnings that it's sent. Also that the try-on's form shows the work that's then saved.
- **Legibility** from 390 to 1920 pixels wide, of the style editor, the fitters' forms, a bride's address there and in the fitters' lists, the cutter's lists of rounds and of cut gowns, and an order's rounds.
- **The rest of what an order's screen is sent,** such as her wishes, her request for a check, what she confirmed before, what a cut gown fits now, the figures for "Last time", and its history. The proofs about history cover how it's saved, and not how it's shown or ordered, or that a fitting's entry has the fitter's note.
- **Orders and styles:** that a valid order, new date or style is accepted, that an order has its bride's own address, the limits on wedding dates, and that there's an end to what she can save by herself. Also that a stray space doesn't rename a size, and that a fitting leaves alone her other gowns that already have its figures.
- **Mail and accounts:** who is emailed, that an order's emails go out in turn, that no email has measurements, and joining and signing in. Also that a disabled person has no way back in but an admin's enabling them, and which invitations are withdrawn when an admin is disabled or demoted.
- **Mishaps and upgrades:** people acting at once, lost replies, restarts, and reading what earlier releases saved.

src/privacy.tests compares every route's replies in two worlds that differ in one bride's secret, at several steps of her order. src/model.tests compares the server's lists, rounds, totals, histories and mail with a plain model, over drawn steps. test/busy_year.py takes 500 gowns through the built server. test/upgrade.py starts it on data from before looks and holds were saved, test/upgrade_limits.py on a gown that was cut before limits were, test/upgrade_restoring.py on orders that were canceled before they could be restored, and test/upgrade_figures.py on gowns that were left with older figures. The staff's lists read every order. With 33,000 saved, the server took 0.04 s for the queue and 0.2 s for the order book, measured by hand. With 18,000 saved, an edit that held 300 gowns took 0.04 s. On a gown with 1,000 rounds, recording, approving and finishing another took 0.01 s. Restoring reads all of its bride's histories, and took 0.24 s when they had 100,000 entries. So do marking a gown cut, approving a round and opening a cut gown's order. A start that brought 2,000 gowns up to date took 3 s, and the next took 0.1 s.

## Finding your way

- share/ has what the server and the page both use. Start with sizing.stet, and then rounds.stet for the work after the cut.
- src/ is the server. order.stet has an order's steps, state.stet and the four files named *_rules.stet the rules for saved data, access.stet who may do what, and catch_up.stet what each start mends. decisions.stet, privacy.stet and row_specs.stet have only proofs.
- site/src/ is the page, with a file for each screen.
- After changing a saved type, run `stet accept`.

Tables, dialogs, menus, toasts and icons are Stet's own. The size chart's editor is plain fields and not extra/data_table's grid, since a grid checks and saves a cell at a time, and a half-edited chart could put brides' gowns on hold.

## Putting it online
Stet's pages are experimental, and `stet doc KNOWN.pages` lists their known bugs.

For a hosting service, run `stet release --verify --target x86_64-linux-gnu` and then `stet deploy docker`, which adds a Dockerfile and out/backup. Ship everything in out/, and give it these settings. `stet doc DEPLOY BACKUPS` has the rest.
- HOST=0.0.0.0 serves other machines, and PORT is 8080 by default. HOSTS lists the names that people call it by, separated by commas, such as notes.example.com or a router's nas.lan or nas.fritz.box. The server refuses any other, apart from an address or a local name such as localhost.
- STET_BEHIND_PROXY=https says that a proxy in front of it handles TLS. With no proxy, as on a local network, set it to `none`. Passwords and cookies then travel unencrypted.
- DATA is the folder that it saves in, which has to be on a disk that lasts. After the first start, set DATA_THERE=1, so that it won't start empty if that disk is missing. Back it up with `out/backup --from FOLDER --to NEW_FOLDER`, and never with cp. Do that before an upgrade, since an earlier release may not open the data afterward.
- ADMIN_EMAIL and ADMIN_PASSWORD add an admin. Use an address that's yours, since its mail can reset the password. If no admin can sign in, a new address adds another.
- SMTP is the mail relay's HOST:PORT, and SMTP_LOGIN is user:password@HOST if it needs a login. MAIL_FROM is the sender's address, and SITE_URL is where a mail's links lead.
