# Reviews

## 2027-01-08, of aa44f9e
One small bug, in customers' names. I found no wrong charge, no lost data, and nothing shown to the wrong customer.

### Bug: a Greek name can be added again in capitals
- **Input:** under Customers, add "Άτλας", and then "ΑΤΛΑΣ".
- **Right answer:** "There's already a customer with that name." NOTES.md says that no two customers share a name, "even in another case", and Greek drops the accent when a word is written in capitals. The office is Greek, and a port call that's entered under the twin never reaches the real customer's people.
- **What it did:** it added both, and "New port call" offers both. It does refuse "άτλας", and "ΆΤΛΑΣ" with the accent kept.

### For the owner to decide
I saw each of these happen. README.md or NOTES.md already names the first five.
1. **The office can sign for both sides.** It invited an address of its own as "Nils", and closed a claim at $72,000. The statement says "Both sides have agreed", and only the address gives it away. Should the customer have to approve who acts for it?
2. **A correction reprices what's settled.** Nils's rain was settled at a charge of $62,000, and doubling the rate made that $124,000. He gets a warning, and can refuse to sign. Is that enough?
3. **A port call with a settled period can't be voided,** so if it went to the wrong customer, they read it for good. One press of "Accept all" is enough for that.
4. **The second signer can attach a document and close the claim** before the first has seen the document. Should a new document cancel a signature?
5. **"Could fall to" isn't the worst case.** Nils proposed Thursday 08:00 to 18:00 twice, and Saturday 08:00 to 18:00. The office countered #2 with Friday 08:00 to 17:00, and #3 with "in full". It showed $52,000, and then $43,000 once Nils accepted #2, with no new offer from anyone.
6. **A new period isn't checked against the terms that its form showed,** as an answer is. Offline, Nils sent Monday 08:00 to 14:00, which his form said "takes $6,000.00 off". The office switched the clause on before it arrived. It was saved all the same, worth $0, and the office locked it. Should it be refused, in the spirit of rule 18?
7. **A card's Accept is stopped once if its offer was revised while the page was open,** even though the confirmation showed the new offer. Nothing is lost, but it has to be pressed and confirmed again.
8. **Names that only look alike are allowed,** such as "Atlas" beside "Αtlas" with a Greek alpha, which is an easy slip on a Greek keyboard.

### What I tried
All of it was on the built server, with the page in Chromium.
- 110 drawn negotiations against a minute-by-minute model of my own, with weekends, holidays, the clause and marks, mostly across a change of the clocks. The charge, each worth, "At stake", the calculation and every minute of the spreadsheet matched. So did 75 confirmations of "Accept all", with their notices.
- A year's weekends in each of Node's 418 zones. All of 2024 matched. Seven zones differ from late 2026 on, where Stet's rules (2026f) are newer than Node's (2026a), so I couldn't check those. Also Samoa's missing day, a stay of one minute, and the year 2098.
- Changing an offer or the terms under an open confirmation, during an upload, during a slow save, and while the session had ended. Nothing was locked or signed unseen.
- "Accept all" as a stranger, as another customer and on one's own offers, with an empty or repeated list, four times at once, offline, with Enter held down, and on a phone held both ways.
- Two corrections at once, a canceled one, numbers such as "24.000" and "72,5" in English and Greek browsers, misused invitations, a disabled person's open tab, and documents that are empty, HTML or 10 MB. Killing the server lost nothing.
- The largest claim, with 366 days, 200 periods and 20,000 offers with full notes. It opens in under 2 s, and its history in about 6 s. A list of 836 port calls opens in about 1 s. A statement with 100 periods prints in full.

## 2027-01-08, of 7771e85
A second look at the same code, where the review above didn't look. Three small bugs, all in how the page shows things. I found no wrong charge, no lost data, and nothing shown to the wrong customer. The first two bugs need invisible characters, which someone would most likely paste on purpose.

### Bug: the office can make its corrections unreadable
- **Input:** on the ticket's usual port call, correct the cargo to "Wheat" followed by U+202E (right-to-left override), and the rate from 24000 to 48000.
- **Right answer:** Nils can read that the daily rate went from $24,000.00 to $48,000.00, or the cargo is refused. NOTES.md says that "both sides see every correction, in a warning at the top of the port call", and that's how he learns that what he settled has been repriced.
- **What it did:** it saved the correction, and the warning is drawn as `The owner has corrected the cargo from Wheat to Wheat.00.000,84$ ot 00.000,42$ morf etar yliad eht ;`. The line in the history is backward too. Correcting the cargo back doesn't mend it, and a later change to the allowed hours came out backward as well. The charge itself is shown correctly. This shows in a picture of the page, and not in its text.

### Bug: a name can turn its owner's address and moves backward on the record
- **Input:** under Account, Nils saves his name as "Nils" followed by U+2069 and U+202E. He then proposes a period, or signs off $62,000.
- **Right answer:** "Nils (nils@example.com) signed off $62,000.00.", or the name is refused. By rule 6, the address is there because people choose their own names, so a name mustn't be able to change it.
- **What it did:** the history is drawn as `Nils.00.000,26$ ffo dengis (moc.elpmaxe@slin)`, and his offer's times are backward too. The closed claim's statement, which goes with the invoice, has `Customer: Nils(moc.elpmaxe@slin)`. Changing the name back doesn't mend the record. This too shows only in a picture.

### Bug: on a phone, a charge of a million runs into the next figure
- **Input:** the usual port call, but ending on 10 March at 11:00, at $35,000 a day, with Thursday 08:00 to 18:00 proposed. Open it on a touch screen that's 360 pixels wide.
- **Right answer:** "$1,086,458.33" and "745h" can each be read, as they can at 390 pixels with a mouse.
- **What it did:** the charge's last digit is drawn over the 7, and "Could fall to" runs off the screen. On a touch screen of 390, another port call's two figures read as "$2,083,333.3350h". "The calculation" further down is legible.

### For the owner to decide
I saw each of these happen. NOTES.md already names the rules behind the first three.
1. **A holiday in the wrong year is taken without a word.** With 5 Feb 2026 the charge was $48,000, and with 5 Feb 2025 it was $72,000. Both are listed alike under "Contract terms". Even 1969 and 9999 are taken, though NOTES.md limits the years to 2000 to 2098. Should a holiday outside the stay be marked as that?
2. **A request that was turned down still blocks a correction.** Nils proposed the stay's last four hours, and accepted the office's "in full". The end could then not be moved two hours earlier, and the port call couldn't be voided, though that period takes nothing off. Should a period that's settled in full hold the times?
3. **A claim can close under a name that the first signer never saw.** Nils signed for "Nord". The office renamed it "Nord Holdings", signed, and renamed it back. The statement says for good that both sides agreed, for Nord Holdings, and neither the history nor a warning mentions it. Should a rename cancel a waiting signature?
4. **Disabling an admin leaves their invitations working.** One invited a second address as an admin, was disabled, and then used the link and was an admin again. The invitation is listed under Office, but not who sent it. Should it end when they're disabled?
5. **A refused invitation looks like one that was sent.** The mail relay answered "no such user", and only the server's log says so. The person stays listed as invited.
6. **A void port call's spreadsheet doesn't say that it's void,** as its statement does. No spreadsheet names its vessel or its time zone.

### What I tried
It was on the built server, with the page in Chromium, apart from one scene for an expired invitation.
- Accounts: odd and repeated addresses, staff acting on an admin's invitation, two admins removing each other at once, ADMIN_EMAIL set to a customer's person, signing out in another tab, and an invitation that expired and was sent again.
- A relay that refuses, defers, hangs or is down, with a restart while mail waited. Good mail wasn't held up, and the deferred and waiting mail arrived.
- Back and Forward between two customers' port calls with a dialog open, renaming customers under a half-filled form, and a confirmation left open while its button went and came back, or while the line was cut. Nothing went to the wrong port call, or was locked or signed unseen.
- 150 races of two signatures, a proposal, a correction, voiding and deleting, all at once. Each ended as some order of them would.
- Documents with odd names, 55 at once with a kill midway, a slow line, leaving the screen, and an upload that the closing overtook. After voiding, the customer got nothing by Back, the cache, a range or HEAD.
- Each file in the data folder cut short, changed by a bit, or removed. The server started with every port call, or refused to start, and never sent a damaged document as whole. Also DATA_THERE, HOSTS and STET_BEHIND_PROXY.
- Sorting and searching the list, in Greek too, dragging by touch and off the timeline's ends, years from 2 to 275760, the time zone picker, and printing in dark mode. A time sheet of 567 lines prints in full.
- I couldn't try `out/backup`, the Dockerfile or `stet release --verify`'s own check, since this toolchain lacks their tools. The release itself builds.
