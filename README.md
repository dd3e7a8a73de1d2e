# The Workroom

This is a bridal workroom's order form. It turns a bride's measurements into the best size to start her gown from, and lists the alterations and the price.

The cutter lists gown styles, each with a size chart and limits on taking in and letting out. A bride orders a style, and a fitter measures her. The app picks the size that needs the least alteration, or says that a custom pattern is required. Once she confirms, her gown joins the cutter's queue, in wedding date order. If her figures or her size then change, it goes *on hold* until she confirms again.

After the cut, a fitter can record try-ons. Each *round* of work that the bride approves is added to her price and to the cutter's list. An uncut order can be canceled, and staff can restore it. NOTES.md has the rules.

## Your first gown

Start the server from this folder, and open http://127.0.0.1:8080. It saves in data/, and prints each email instead of sending it.

    ADMIN_EMAIL=admin@example.com ADMIN_PASSWORD=a-long-password stet run

1. **List a style.** Sign in with that address and password. Under Collection, press New style. Type `Aria` for Name, `1800` for Gown, `12.50` for Each cm altered and `450` for Custom pattern. Leave the chart as it is, with size 6 at 90, 70 and 98 cm, and press List this style.
2. **Order it.** In a private window, press Create an account, and join as `Ann`, with `ann@example.com` and `another-password`. Type the code that the server prints, and press Join again. Press See the collection, choose Aria, pick a wedding date in the next year, and press Order Aria.
3. **Measure her.** As the admin, open Fittings, choose Ann, and press Enter measurements. Type `91` for Bust, `68` for Waist and `98` for Hips. The form says to start from **size 6**, let out the bust 1.0 cm, take in the waist 2.0 cm and leave the hips. Those 3.0 cm cost $37.50, so the total is **$1,837.50**. Press Save for her to confirm.
4. **Confirm it.** In Ann's window, press Confirm measurements and price.
5. **See the queue.** As the admin, open Cutting. Ann's Aria is under Ready to cut, with that size and those alterations.

An admin can do both a fitter's job and a cutter's. In a real workroom, invite them under People.

## Limits

- Lengths are in centimeters to one decimal place, and prices are in US dollars. A measurement is from 40 to 250 cm, and a limit on taking in or letting out is from 0 to 30 cm. A chart has 1 to 40 sizes.
- A wedding date is from today (in UTC) to five years ahead when it's entered.
- A bride who has 50 canceled orders can't place another. Once an order's history has 100 entries, only staff can move its date, and if she asks for a check, she has to be measured again before she confirms.
- A fitting that changes her figures closes her request for a check, even if it's for another gown, and whatever she asked.
- Only its bride answers a try-on, however long that takes, and her gown can't be marked ready meanwhile.
- An approved round can't be taken back, even if a figure was mistyped.
- Each try-on takes 0 to 30 cm off the hem, and there's no limit on the sum.
- A disabled bride gets no email, and isn't sent what she missed once she's enabled. Her order can still be restored and cut.
- An email that the relay refuses is given up, and only the server's log says so.
- When an admin is disabled or demoted, the accounts that they invited stay if they've been accepted, so look through People. If an earlier release did the disabling or demoting, look for their open invitations too.
- On an early release's data, an order's look and a cut gown's limits are a guess, taken from its style at the upgrade. A hold that such a release never saved can be lost on restoring, if an earlier release also canceled the order.
- The staff's lists read every order. With 33,000 saved, the queue took 0.04 s and the order book 0.2 s. Restoring, cutting, approving and opening a cut gown read all of its bride's histories, and restoring took 0.24 s when those had 100,000 entries. A start that brought 2,000 gowns up to date took 3 s.

## What's proved

The proofs are about the server, and hold for every input.

**Sizes and prices.** A suggested size is on the chart and within the style's limits, and no other such size needs less alteration. A custom pattern is called for just when no size will do. The price is the gown's, plus the rate for each centimeter altered or the fee for a custom pattern. An order keeps the look and prices that its bride was shown.

**Cutting.** A gown is marked cut only to its bride's latest figures, and only while her confirmation of them, their size and their price stands. After that, none of those can change. A fitting or a try-on leaves none of her uncut gowns with other figures. Editing a chart holds a confirmed gown just when it changes her size, which includes that size's three figures, and a held gown returns to the queue only when she confirms.

**Rounds.** A round brings each point as near to her figure as the gown's limits allow, and no number of rounds goes beyond them. It's charged at her order's rate, just when she approves it. She can approve only if it's for her latest figures, or her screen was sent those as a warning. No gown is ready while a round waits.

**Restoring.** A restored order that had been measured has her latest figures. It's back in the queue just when it wasn't on hold and she has confirmed all that she's now offered. No order is placed or restored while she has another uncut one for that style.

**Who does what.** Each step from measuring to marking ready, and each canceling or restoring, goes through only if that person may take it and their screen is up to date. It then does go through, unless the order is at the wrong step or one of the rules or limits above stops it. Nobody answers for a bride. Only an admin changes a role or enables an account.

**Lists and histories.** The cutter's and the fitters' lists each have just the gowns that belong there, as they're saved, with the soonest wedding first. An order is never deleted. Each step adds one entry to its history, which says what was done, by whom and when, and is never rewritten.

**Privacy.** Whatever a bride looks at, or tries to do to an order, her reply doesn't depend on other brides' orders. Nobody's work on an order or a chart copies anything from one bride's order to where another can read it.

The proofs take Stet's store and sign-in on trust, and that a later id sorts after an earlier one. They say nothing of a call that panics. The rules for saving cover every change, and are also checked as each is saved, but they don't cover what an earlier release saved. The privacy proofs cover just the calls that are listed in src/privacy.stet, and not mail, a start's work, how long a reply takes or what an id gives away.

## What's only tested

- Everything on the page is only tested, including the example above, each figure and warning that it shows, and that the staff's forms and lists can be read from 390 to 1920 pixels wide.
- So are the order book, "My gowns" and the order in which a history is shown. So is the rest of what an order's screen is sent, such as her wishes, her request for a check and "Last time".
- Tests show that a valid order, date or style is accepted, that an order has its bride's address, and that there's an end to what she can save by herself. They also show that a stray space doesn't rename a size.
- Mail and accounts are only tested. That covers who is emailed and in what order, that no email has measurements, joining, signing in, who may disable whom, and which invitations go when an admin leaves.
- Tests cover people acting at once, lost replies and restarts, and compare the server with a plain model over drawn steps.
- The scripts in test/ take 500 gowns through the built server, and start it on data that earlier releases saved. That a start finds each gown with older figures is only tested.

This runs the proofs and the tests, which need Node 22.15, Chromium and Python 3. AGENTS.md says where things are in the code.

    stet prove --thorough && stet test --thorough --scripts

Tables, dialogs, menus, toasts and icons are Stet's own. The size chart's editor is plain fields and not extra/data_table's grid, since a grid checks and saves a cell at a time, and a half-edited chart could put brides' gowns on hold.

## Putting it online
Stet's pages are experimental, and `stet doc KNOWN.pages` lists their known bugs.

For a hosting service, run `stet release --verify --target x86_64-linux-gnu` and then `stet deploy docker`, which adds a Dockerfile and out/backup. Ship everything in out/, and give it these settings. `stet doc DEPLOY BACKUPS` has the rest.
- HOST=0.0.0.0 serves other machines, and PORT is 8080 by default. HOSTS lists the names that people call it by, separated by commas, such as notes.example.com or a router's nas.lan or nas.fritz.box. The server refuses any other, apart from an address or a local name such as localhost.
- STET_BEHIND_PROXY=https says that a proxy in front of it handles TLS. With no proxy, as on a local network, set it to `none`. Passwords and cookies then travel unencrypted.
- DATA is the folder that it saves in, which has to be on a disk that lasts. After the first start, set DATA_THERE=1, so that it won't start empty if that disk is missing. Back it up with `out/backup --from FOLDER --to NEW_FOLDER`, and never with cp. Do that before an upgrade, since an earlier release may not open the data afterward.
- ADMIN_EMAIL and ADMIN_PASSWORD add an admin. Use an address that's yours, since its mail can reset the password. If no admin can sign in, a new address adds another.
- SMTP is the mail relay's HOST:PORT, and SMTP_LOGIN is user:password@HOST if it needs a login. MAIL_FROM is the sender's address, and SITE_URL is where a mail's links lead.
