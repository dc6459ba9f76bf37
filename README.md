# Laytime

A shared timeline on which a shipowner and a cargo customer agree the demurrage for a slow loading. The owner's office enters a port call. Either side proposes periods that should count by half or not at all, and the other accepts or counters. Both see the charge, and what each dispute is worth, as it changes. They attach their evidence, sign off the final charge, and print the statement. [NOTES.md](NOTES.md) has the rules, and the questions that the brief left open.

    ADMIN_EMAIL=you@example.com ADMIN_PASSWORD=choose-a-password stet run --watch

Open http://127.0.0.1:8081 and sign in. Add a customer, invite one of its people, and enter a port call. With no mail settings, `stet run` prints each invitation's link. It needs Node 22.15 or later. Admins can demote or disable each other. Nobody is mailed about an offer, so look for "Your turn" in the list.

## What's proved
`stet prove` shows these for every input:
- The time sheet covers every minute in port exactly once, at the lowest rate of the periods that it's given.
- The charge for a set of periods is the daily rate for the counted time beyond the allowed hours, to the nearest cent. It's never negative, and more periods never raise it.
- The list of settled periods has all the settled ones, and no others.
- What an offer would save is between nothing and the whole charge. The exact figure is only tested.
- A customer's saved port calls, periods and documents can be opened only for the office or for that customer's people. That each is filed under the right customer is only tested.

It shows these of every mutation, and the server checks them again at each save:
- A period is settled only when someone else, on the other side, accepts the offer that's on the table. After that it never changes. That this offer is still the one on their screen is only tested.
- Only a port call's two sides change its periods. No offer is erased or made in another's name, and a side withdraws only what it raised.
- Only the office manages customers, or enters and corrects port calls. A correction keeps the earlier entry, and never changes the customer.
- A claim closes only when both sides sign the same charge under the same terms. Neither it nor its periods change after that.

## What's only checked or tested
Checked at each save, and not proved: periods lie within the stay; a signed charge is the true one, with nothing open; and documents are only added, and only to an open claim.

`stet test` covers the rest. That includes turning port time into minutes, that the charge shown is worked out from the settled periods, each dispute's worth, who may delete a port call, and that no reply tells one customer about another. Nothing about the page is proved. The tests in src/scenes/ read back its figures and its timeline, and others try races, stale screens, lost replies and crashes.

## The code
- share/ has the counting (laytime.stet), the money (terms.stet and stakes.stet) and the negotiation (period.stet). The server and the page both use it.
- src/ is the server. Start at state.stet, for the data and its rules, and access.stet, for who may see what.
- site/ is the page, which starts in site/src/app.stet.

The page uses Stet's look, data table, dialogs, tabs, menus, toasts, tooltips, combobox, uploads and icons. It leaves out extra/zoomable, which would scale the timeline's labels and take the drag that proposes a period; widgets/range_slider, which is too coarse for minutes over several days; and extra/diff_view, since a correction is a few fields and not a text.

## Putting it online
Stet's pages are experimental, and `stet doc KNOWN.pages` lists their known bugs.

For a hosting service, run `stet release --verify --target x86_64-linux-gnu` and then `stet deploy docker`, which adds a Dockerfile and out/backup. Ship everything in out/, and give it these settings. `stet doc DEPLOY BACKUPS` has the rest.
- HOST=0.0.0.0 serves other machines, and PORT is 8080 by default. HOSTS lists the names that people call it by, separated by commas, such as notes.example.com or a router's nas.lan or nas.fritz.box. The server refuses any other, apart from an address or a local name such as localhost.
- STET_BEHIND_PROXY=https says that a proxy in front of it handles TLS. With no proxy, as on a local network, set it to `none`. Passwords and cookies then travel unencrypted.
- DATA is the folder that it saves in, which has to be on a disk that lasts. After the first start, set DATA_THERE=1, so that it won't start empty if that disk is missing. Back it up with `out/backup --from FOLDER --to NEW_FOLDER`, and never with cp.
- ADMIN_EMAIL and ADMIN_PASSWORD add an admin. Use an address that's yours, since its mail can reset the password. If no admin can sign in, a new address adds another.
- SMTP is the mail relay's HOST:PORT, and SMTP_LOGIN is user:password@HOST if it needs a login. MAIL_FROM is the sender's address, and SITE_URL is where a mail's links lead.
