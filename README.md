# The Workroom

A bridal workroom's order form. The cutter lists gown styles, each with a size chart and limits on taking in and letting out. A bride orders one, and a fitter measures her. The app picks the size that needs the least alteration, or says that a custom pattern is required, and lists the alterations and the price. Once the bride confirms, her gown joins the cutter's queue, in wedding date order. NOTES.md has the rules.

    ADMIN_EMAIL=you@example.com ADMIN_PASSWORD=… stet run --watch    # http://127.0.0.1:8081
    stet prove --thorough && stet test --thorough --scripts          # these need Node 22.15, Chromium and Python 3

Sign in as that admin, list a style under Collection, and invite a fitter and a cutter under People. An admin can do both of their jobs, and can demote or disable any other admin. Brides create their own accounts, with a code that's emailed to them. `stet run` prints mail instead of sending it.

## What's proved

For every chart and every set of measurements:
- A suggested size is on the chart, and needs no more alteration at the bust, waist or hips than the style allows. No other size within those limits needs less in total.
- A custom pattern is called for only when no size is within the limits.
- The price is the gown's, plus either the rate for each centimeter altered or the fee for a custom pattern.

For every order and every edit of its style's chart:
- A confirmed gown stays confirmed if its suggested size keeps its name and three figures, whichever row that's in, or if it still needs a custom pattern. Otherwise it goes on hold.
- If its size stays the same in that way, so do its price and all else that a decision from an open screen is checked against. That the decision then goes through, and who is emailed, are only tested.

For every mutation, including any that's added later:
- A gown is marked cut only if its bride has confirmed its latest measurements, with the size and price that they call for under the style's present chart. After that, none of those can change, and it can't be canceled.
- Only its bride confirms an order, only a fitter changes measurements, and only a cutter changes a style or marks a gown. Which roles count as a fitter or a cutter is only tested.
- No bride changes another's order. An order is never deleted, keeps the prices that were listed when it was placed, and never has its history rewritten.

And about what's shown:
- A query or a mutation can only look inside a saved order or its history through one function, which opens it for its bride and for staff, and for nobody else. That no reply gives another's measurements away by some other route is only tested.
- The function that makes a queue keeps just the orders with the statuses that it's asked for, soonest wedding first. That each screen asks for the right ones is only tested.

The proofs take Stet's store and sign-in on trust.

## What's only tested

Everything on the page, including the figures that it shows, what it says has changed on a gown that's on hold, and that the style editor and the fitter's form can be read from 390 to 1920 pixels wide. Also: that the changes which the rules allow do get saved, that a decision from an out-of-date screen is refused, how ties between sizes are broken, the limits on wedding dates, what's recorded in the history, mail, accounts, people acting at once, lost replies, restarts, and reading the confirmations that the first release saved. test/busy_year.py takes 500 gowns through the built server. The staff's lists load every order, and haven't been tried with more than that.

## Finding your way

- share/ has what the server and the page both use. Start with sizing.stet.
- src/ is the server. order.stet has an order's steps, state.stet and order_rules.stet the rules for saved data, and access.stet who may do what.
- site/src/ is the page, with a file for each screen.
- After changing a saved type, run `stet accept`.

Tables, dialogs, menus, toasts and icons are Stet's own. The size chart's editor is plain fields and not extra/data_table's grid, since a grid checks and saves a cell at a time, and a half-edited chart could put brides' gowns on hold.

## Putting it online
Stet's pages are experimental, and `stet doc KNOWN.pages` lists their known bugs.

For a hosting service, run `stet release --verify --target x86_64-linux-gnu` and then `stet deploy docker`, which adds a Dockerfile and out/backup. Ship everything in out/, and give it these settings. `stet doc DEPLOY BACKUPS` has the rest.
- HOST=0.0.0.0 serves other machines, and PORT is 8080 by default. HOSTS lists the names that people call it by, separated by commas, such as notes.example.com or a router's nas.lan or nas.fritz.box. The server refuses any other, apart from an address or a local name such as localhost.
- STET_BEHIND_PROXY=https says that a proxy in front of it handles TLS. With no proxy, as on a local network, set it to `none`. Passwords and cookies then travel unencrypted.
- DATA is the folder that it saves in, which has to be on a disk that lasts. After the first start, set DATA_THERE=1, so that it won't start empty if that disk is missing. Back it up with `out/backup --from FOLDER --to NEW_FOLDER`, and never with cp. Do that before an upgrade, since an earlier release may not open the data afterward.
- ADMIN_EMAIL and ADMIN_PASSWORD add an admin. Use an address that's yours, since its mail can reset the password. If no admin can sign in, a new address adds another.
- SMTP is the mail relay's HOST:PORT, and SMTP_LOGIN is user:password@HOST if it needs a login. MAIL_FROM is the sender's address, and SITE_URL is where a mail's links lead.
