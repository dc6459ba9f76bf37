# Laytime

A shared timeline on which a shipowner and a cargo customer agree the demurrage for a slow loading. The owner's office enters a port call. Either side proposes periods that should count by half or not at all, and the other accepts or counters. Both see the charge, and what each dispute is worth, as it changes. They attach their evidence, sign off the final charge, and print the statement. [NOTES.md](NOTES.md) has the rules, and the questions that the brief left open.

    ADMIN_EMAIL=you@example.com ADMIN_PASSWORD=choose-a-password stet run --watch

Open http://127.0.0.1:8081 and sign in. Add a customer, invite one of its people, and enter a port call. With no mail settings, `stet run` prints each invitation's link. It needs Node 22.15 or later. Admins can demote or disable each other. Nobody is mailed about an offer, so look for "Your turn" in the list.

**The customer has to check the list of who acts for it,** which is on each port call under "Acting for". The office chooses those people, and nothing stops it from inviting an address of its own and then settling and signing for both sides.

Disabling someone withdraws the unused invitations that they were the last to send, and so does taking away the role that those needed. You're told the addresses, so that you can invite the right ones again. **People who have already joined stay, and so do invitations from before the app saved who sent each one.** So look through Office and Customers when someone leaves.

A customer's name is refused if another's differs only in case, or in the accents on Greek letters. **Letters of different alphabets that look alike count as different,** so "Atlas" can be added again with a Greek "Α".

A port call can have the contract's weekend, up to 30 holidays, and the clause "Once on demurrage, always on demurrage". Weekends and holidays then come off by themselves. Under the clause, once the allowed time has run out, only settled periods that are marked "also on demurrage" take anything off. **The clause can't be switched on while a period is open or settled,** since that would change what was offered, so tick it when you enter the port call. It can be switched off. **"Unless used" and despatch aren't covered:** excepted time comes off even if the ship loaded in it, and nothing is paid for finishing early.

When two or more periods are waiting for your side, "Accept all" settles them with one confirmation. It takes just the offers that the confirmation lists, and none of them if one has changed meanwhile. It doesn't sign off the claim.

If a port call went to the wrong customer, the office can void it, under Change. That customer then keeps one line in its list, and the office keeps the whole record. **A closed claim can't be voided, and nor can one with a settled period,** so its customer goes on seeing it. Voiding is final, and can't take back what the customer has already read or downloaded.

## What's proved
The proofs cover the counting and the server, and **nothing on the page,** including the statement and the spreadsheet. They take Stet's store and sign-in on trust, and don't rule out a call that crashes or that a check at saving stops. A "side" is whoever has an account for it, and the office gives those out.

`stet prove` shows these of the figures, for every input:
- Under any terms, every minute in port is counted exactly once, at the rate that NOTES.md gives it. Working out which minutes fall on a weekend or a holiday is only tested.
- Under the clause, once the allowed time has run out, every later minute counts in full unless both sides have settled a marked period over it.
- A claim's charge is the daily rate for the counted time beyond the allowed hours, to the nearest cent, under its latest terms and its settled periods alone. It's never negative, settling a period never raises it, and the order of settling makes no difference to it.
- An offer saves exactly what settling it would take off the charge. A dispute is worth the larger saving of the two sides' latest offers, and the gap is their difference.
- Under the clause, an unmarked offer to count by half or not at all is flagged just when some of its minutes would come after the allowed time has run out, and the first of those is the one that's named.
- For "Accept all", the charge afterwards and those flags are right for all of its offers settled together. Picking out the offers that are waiting for a side is only tested.
- "At stake" is as NOTES.md defines it. It's no more than the charge. It's at least what any one dispute is worth, and at least what accepting every offer on the table would take off. It isn't the most that the open periods could take off in the end.

It shows these of the server as it is today. A query or a mutation that's added later needs claims of its own.
- The office and a customer's people get that customer's port calls and documents, and anyone else is refused. Once one is void, only the office gets them. The list has just those port calls, each with the same customer's name, charge and stake as when it's opened, and marked if it's void.
- A customer's people get a line for each of its void port calls, and for no other. It has the vessel, and who voided it and when.
- A port call comes with its saved terms, all of its own periods and documents, and no others. So both sides get the same charge.
- When a customer opens a port call, the reply gives away nothing of another customer's port call, or of a void one, not even that it exists. The same for their periods and documents, and for the server's other replies, is only tested.
- Accepting, countering or withdrawing goes through only if the offer and the terms on the sender's screen are still the saved ones. Proposing a new period goes through only if the terms that were sent with it are the saved ones.
- Accepting settles that very offer, and leaves just the charge that was sent with it. Unless the port call is void, the server takes any acceptance from the other side that's up to date and has the right charge. The page may still stop it once, if the offer changed while the page was open.
- Accepting all goes through only if the terms and every listed version are still the saved ones. It then settles just those offers, under the caller's name, changes nothing else, and leaves just the charge that was sent with it. It's never refused if each offer could be accepted alone, none is listed twice, and the charge is right.
- Accepting all, and accepting those offers one at a time in any order, leave the same periods and the same charge whenever both go through.
- The limit on offers leaves each side 50 on a period, however many the other side has made. That the server then saves such an offer is only tested.
- Looking up who acts for a customer finds all of its people and no others. The list that's made of them, which marks those who can't sign in, is only tested.
- A signature goes under the particulars and the charge on the screen that sent it. For the second signature, that the charge is the same is checked on every call.

It shows these of every mutation, even one that's added later, and the server checks them again at each save:
- A period is settled only when someone else, on the other side, accepts the offer that's on the table. After that it never changes, and nor do its mark or the time zone that it's shown in. A correction to the terms can still change what it saves.
- The clause isn't switched on while a period is open or settled.
- Only a port call's two sides change its periods. No offer is erased, and a side withdraws only what it raised.
- Each entry, offer, answer, signature, document and voiding is saved with the account, the address and the side of whoever sent it. The name beside those is whatever they call themselves, and the time is only tested.
- Periods and documents are filed under their port call's customer. No change moves a port call or a person to another customer. That a customer's person can't join the office, or be removed and invited for another customer, is only tested.
- Only the office manages customers, or enters, corrects, voids and deletes port calls. A correction keeps the earlier entry. A port call that has a period, a document or a signature, even a canceled one, isn't deleted.
- A closed claim isn't voided, and nor is one with a settled period. Voiding changes nothing else on a port call. After it, the port call, its periods and its documents never change, and aren't deleted.
- Documents are only added, and only to an open claim.
- A claim closes only when both sides sign the same charge under the same terms. Neither it nor its periods change after that. Before that, only a correction or a new period cancels a signature, which then stays on the record.
- A claim closes under the name that its customer has then, and no later change to the customer alters that name.

## What's only checked or tested
Checked at each save, and not proved: periods lie within the stay, new terms are saved with the excepted time that was found for them, a signed charge is the true one, with nothing open, and whoever is saved as an unused invitation's sender still has the right to send it. A new release checks the filing and the signed charges of the saved rows too, and doesn't start if one is wrong.

`stet test` covers the rest. That includes turning port time into minutes and back, even where the clocks showed it twice, that terms and offers are saved as they were typed, that a mark is refused without the clause, that fair requests of the other kinds go through, when demurrage starts, the limits, that a void port call is nobody's turn and in no total, and that no reply tells one customer about another, or more of a void port call than its line. The figures and the whole server are each compared with a plain model, on drawn negotiations. So are invitations, on drawn changes of role, which tests that each sender is saved and that just the right invitations are withdrawn. Comparing customers' names is only tested. That the page shows these figures, and sends back the offer, the terms and the charge that it showed, is only tested. The tests in src/scenes/ read back its figures, its timeline and its history, and others try races, stale screens, lost replies and crashes.

`stet test --scripts` also starts the built server on data from two earlier releases, and opens a stay of 366 days with 200 periods in Chromium. That has taken 0.5 to 0.95 s, and accepting all 200 about 0.4 s. Each fails at 3 s, so that a busy machine passes, and slow/opens_in_a_second.sh holds them to one second. Two more scripts measure what Chromium draws: that typed text moves nothing around it, and that the largest amounts can be read at widths from 360 pixels up. No other browser is tested.

## The code
- share/ has the excepted time (calendar.stet), the counting and the charge (terms.stet, with its rules in counting_rules.stet), what offers are worth (stakes.stet), the negotiation (period.stet), and what keeps typed text in its place (direction.stet). The server and the page both use it.
- src/ is the server. Start at state.stet, for the data and its rules, and access.stet, for who may see what.
- site/ is the page, which starts in site/src/app.stet.

The page uses Stet's look, data table, dialogs, tabs, menus, toasts, tooltips, combobox, uploads and icons. It leaves out extra/zoomable, which would scale the timeline's labels and take the drag that proposes a period; widgets/range_slider, which is too coarse for minutes over several days; extra/diff_view, since a correction is a few fields and not a text; `dialog.confirm` for "Accept all", since it takes one text and not a list; and the combobox's MultiSelect for holidays, which takes text and has no calendar.

## Putting it online
Stet's pages are experimental, and `stet doc KNOWN.pages` lists their known bugs.

For a hosting service, run `stet release --verify --target x86_64-linux-gnu` and then `stet deploy docker`, which adds a Dockerfile and out/backup. Ship everything in out/, and give it these settings. `stet doc DEPLOY BACKUPS` has the rest.
- HOST=0.0.0.0 serves other machines, and PORT is 8080 by default. HOSTS lists the names that people call it by, separated by commas, such as notes.example.com or a router's nas.lan or nas.fritz.box. The server refuses any other, apart from an address or a local name such as localhost.
- STET_BEHIND_PROXY=https says that a proxy in front of it handles TLS. With no proxy, as on a local network, set it to `none`. Passwords and cookies then travel unencrypted.
- DATA is the folder that it saves in, which has to be on a disk that lasts. After the first start, set DATA_THERE=1, so that it won't start empty if that disk is missing. Back it up with `out/backup --from FOLDER --to NEW_FOLDER`, and never with cp.
- ADMIN_EMAIL and ADMIN_PASSWORD add an admin. Use an address that's yours, since its mail can reset the password. If no admin can sign in, a new address adds another.
- SMTP is the mail relay's HOST:PORT, and SMTP_LOGIN is user:password@HOST if it needs a login. MAIL_FROM is the sender's address, and SITE_URL is where a mail's links lead.
