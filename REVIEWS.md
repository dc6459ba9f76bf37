# Reviews

## 2027-01-08, of aa44f9e
One small bug, in customers' names. I found no wrong charge, no lost data, and nothing shown to the wrong customer.

### Bug: a Greek name can be added again in capitals
- **Input:** under Customers, add "Άτλας", and then "ΑΤΛΑΣ".
- **Right answer:** "There's already a customer with that name." NOTES.md says that no two customers share a name, "even in another case", and Greek drops the accent when a word is written in capitals. The office is Greek, and a port call that's entered under the twin never reaches the real customer's people.
- **What it did:** it added both, and "New port call" offers both. It does refuse "άτλας", and "ΆΤΛΑΣ" with the accent kept.

### For the owner to decide
I saw each of these happen. README.md or NOTES.md already names the first five.
1. **The office can sign for both sides.** It invited an address of its own as "Nils", and closed a claim at $72,000. The statement says "Both sides have agreed", and only the address gives it away. Should the customer have to approve who acts for it?
2. **A correction reprices what's settled.** Nils's rain was settled at a charge of $62,000, and doubling the rate made that $124,000. He gets a warning, and can refuse to sign. Is that enough?
3. **A port call with a settled period can't be voided,** so if it went to the wrong customer, they read it for good. One press of "Accept all" is enough for that.
4. **The second signer can attach a document and close the claim** before the first has seen the document. Should a new document cancel a signature?
5. **"Could fall to" isn't the worst case.** Nils proposed Thursday 08:00 to 18:00 twice, and Saturday 08:00 to 18:00. The office countered #2 with Friday 08:00 to 17:00, and #3 with "in full". It showed $52,000, and then $43,000 once Nils accepted #2, with no new offer from anyone.
6. **A new period isn't checked against the terms that its form showed,** as an answer is. Offline, Nils sent Monday 08:00 to 14:00, which his form said "takes $6,000.00 off". The office switched the clause on before it arrived. It was saved all the same, worth $0, and the office locked it. Should it be refused, in the spirit of rule 18?
7. **A card's Accept is stopped once if its offer was revised while the page was open,** even though the confirmation showed the new offer. Nothing is lost, but it has to be pressed and confirmed again.
8. **Names that only look alike are allowed,** such as "Atlas" beside "Αtlas" with a Greek alpha, which is an easy slip on a Greek keyboard.

### What I tried
All of it was on the built server, with the page in Chromium.
- 110 drawn negotiations against a minute-by-minute model of my own, with weekends, holidays, the clause and marks, mostly across a change of the clocks. The charge, each worth, "At stake", the calculation and every minute of the spreadsheet matched. So did 75 confirmations of "Accept all", with their notices.
- A year's weekends in each of Node's 418 zones. All of 2024 matched. Seven zones differ from late 2026 on, where Stet's rules (2026f) are newer than Node's (2026a), so I couldn't check those. Also Samoa's missing day, a stay of one minute, and the year 2098.
- Changing an offer or the terms under an open confirmation, during an upload, during a slow save, and while the session had ended. Nothing was locked or signed unseen.
- "Accept all" as a stranger, as another customer and on one's own offers, with an empty or repeated list, four times at once, offline, with Enter held down, and on a phone held both ways.
- Two corrections at once, a canceled one, numbers such as "24.000" and "72,5" in English and Greek browsers, misused invitations, a disabled person's open tab, and documents that are empty, HTML or 10 MB. Killing the server lost nothing.
- The largest claim, with 366 days, 200 periods and 20,000 offers with full notes. It opens in under 2 s, and its history in about 6 s. A list of 836 port calls opens in about 1 s. A statement with 100 periods prints in full.
