# Notes

## Open questions for the owner
Each has the answer that the app uses until you say otherwise.

1. **Should "Işık" and "IŞIK" be the same customer?** They aren't. Turkish pairs ı with I and i with İ, and other languages pair i with I, which is the rule that the app follows. Taking all four for one letter would also refuse "Kir" beside "Kır".

## Who may see and do what
- **The office** (staff and admins) acts for the shipowner. It sees every port call, adds customers, invites their people, and enters, corrects, voids and deletes port calls. Admins also choose who is in the office.
- **A customer's people** see that customer's port calls, and nothing about any other customer. Of a void one they see just a line in their list (rule 16).
- **Both sides** propose, counter and accept periods, withdraw those that they raised, attach documents, and sign off the final charge.
- **Anyone else** sees nothing. There's no joining without an invitation.

## Rules that must always hold
1. Every minute in port is counted exactly once: in full, by half or not at all.
2. Where settled periods overlap, a minute counts at the lowest of their rates. Two halves don't make a nothing. An excepted minute counts not at all, even under a period that's settled "in full". Rule 17 comes before both of these.
3. Of the periods, only settled ones change the charge. Under any terms, settling one never raises it, and the order of settling doesn't change the final charge. The charge is never below zero.
4. A period is settled only when both sides accept the same version. Making an offer is accepting it, so it takes someone else, on the other side, to settle it.
5. A settled period is locked. Nobody can change or remove it or its mark, not even an admin.
6. Nobody makes an offer, accepts one or signs as someone else, or for the other side. People choose their own names, so the record shows each one's email address too. No offer or signature is ever erased.
7. Customers see and act on only their own port calls, and a port call never moves to another customer.
8. Only the office enters, corrects, voids or deletes a port call. One that is void, or has a period, a document or a signature, even a canceled one, can't be deleted.
9. Every open or settled period lies within the time in port.
10. A claim is closed only when both sides sign off the same charge with no period open. After that, nothing on it changes, not even its customer's name.
11. Both sides see the same charge. Every period and document is filed under the same customer as its port call.
12. An answer or a signature is refused if the offer or the terms have changed since the person saw them, and a new period if the terms have. So no offer, first or later, is saved under other terms than its author was shown.
13. The time zone can't be corrected while a period is open or settled, since that would change the times that it shows.
14. A period locks only at the charge that the person who accepted it was shown. If accepting would leave another, they're told the new figure, and can accept again. If the figure is still right, it doesn't matter what else has been settled.
15. A closed claim can't be voided, and nor can one with a settled period. Voiding is final: nothing on a void port call changes, and the office loses nothing from its record.
16. Once a port call is void, its customer is sent nothing of it but one line: the vessel, "Void", who voided it and when. Its screen, statement and documents answer them as if it didn't exist.
17. Under the clause "Once on demurrage, always on demurrage", the allowed time has run out for a minute if the time counted before it is at least the allowed time. Every such minute counts in full, unless both sides have settled a period over it that's marked "also on demurrage". The lowest rate among those then applies.
18. The clause can't be switched on while a period is open or settled, since that would change what was offered. It can be switched off.
19. Accepting all leaves the same charge, and the same settled periods, as accepting those offers one at a time in any order. Rule 12 holds for each of them, and rule 14 for the charge that they leave together.
20. Nobody joins by an invitation whose sender has since lost the right to send it, apart from those that were sent before senders were saved. Its sender is whoever sent it last.
21. Nothing that a person types, and no file's name, changes the order of the words, figures or addresses around it, on any screen or statement. That goes for text that's already saved.

## Other rules that a user would notice
- Times are the port's local time, to the minute, and the minutes counted are those that really passed, even if the clocks changed. A time that the clocks skipped is refused.
- Where a typed time happened twice, the form asks which is meant, chooses neither, and is refused without an answer. Changing the time or the zone asks again, even if it's the office that corrects the zone under an open form. A form that opens on moments, whether they were saved, dragged over or suggested as the stay's first hour, keeps which they were.
- Wherever a time that the clocks showed twice is written out, its offset from UTC follows, as in 03:30 (UTC+2).
- A period includes its first minute and not its last, so one that ends at 14:00 doesn't overlap one that starts then.
- The rate is in US dollars a day, pro rata.
- A port call may have a weekend, holidays and the clause. A weekend runs from one weekday and time to a different one, to the minute. Holidays are kept in order and once each, so only different dates count toward the limit, and one outside the stay does nothing.
- A minute is excepted if the port's clock then shows a holiday's date, or a time from the weekend's start up to, but not including, its end. So a time that the clocks showed twice is excepted both times. The minutes are found when the terms are entered or corrected, and saved, so a later change to a time zone's rules doesn't move them.
- The moment at which the allowed time runs out follows the settled periods, so a period that saves nothing today may save something later. If an unmarked offer would have minutes after that moment once it's settled, its card, its confirmation and the form for making it say so, until the claim is closed or void. An offer to count in full has no such notice, since it could never take anything off.
- Under the clause any offer may be marked. The form for a new period starts unmarked, and the one for a counter-offer starts as the offer on the table. Without the clause a marked offer is refused, and a mark from before it was switched off is still shown, but makes no difference.
- The time sheet and the spreadsheet name "Weekend" or "Holiday" on each line that it covers, with the rate that really counted. They start a line at the first minute that's charged for, even in part, and label every line from there "On demurrage".
- Where there's a weekend or a holiday, the calculation has a line for the excepted time that was taken off. A minute that a period also covers goes in that line alone. Once the allowed time has run out under the clause, whatever comes off is a marked period's.
- The charge is rounded once, to the nearest cent, with half a cent going up. Nothing is paid for finishing early (no despatch).
- A new period counts by half or not at all. A counter-offer may also say "in full", which is how to turn one down.
- A new period that's refused because the terms have changed stays in its form, with the new figure, and can be sent again. Other periods, the vessel, the port and the cargo aren't among those terms.
- A side may revise its own offer while it waits for an answer. An offer has to differ from the one on the table in its times, in how it counts or, under the clause, in its mark.
- Only the side that raised a period can withdraw it, and only while it's open. It stays on the record, with its times as they were typed, even if the time zone is then corrected.
- When two or more open periods are waiting for a side's answer, and the port call isn't void, that side has a button above the periods, such as "Accept all 18". Its confirmation lists them by number, each with its title, its times, how it counts and any mark, and gives today's charge and the charge afterwards. An offer there has the notice about minutes that take nothing off only if that would still apply with all of them settled.
- Accepting all settles each period under the person who confirmed, with its own line in the history, and a message says how many. It signs nothing.
- That confirmation stays as it was when it opened, and settles just the offers that it lists, so one that arrives meanwhile stays open. If any of them has been replaced, withdrawn or settled by then, even by a colleague, none is accepted, and the person is told which.
- A dispute is worth the most that it could take off today's charge, on either side's latest offer. Each offer's own worth is shown too, with the gap between them.
- Open periods can overlap, together use up the whole charge, or put off the moment at which the allowed time runs out, so what's at stake in all may differ from the sum of each. It's what they would take off with each at its larger offer, or with each as it's on the table if that's more. The larger of the two sides' offers is the one that would leave less time counted, or the customer's if they'd leave the same. Only a new offer or a correction can take the charge below "Could fall to". It doesn't try every mix of the two sides' offers, so where disputes overlap, making an earlier offer again can raise it, and accepting an offer can lower "Could fall to".
- The office may correct the terms until both sides have signed off. A settled period keeps its times and how it counts, but what it saves follows the new terms, and an offer stays on the table. Both sides see every correction, in a warning at the top of the port call.
- A new period or a correction cancels a signature that's waiting for the other side's, which stays in the history, marked as canceled. Nobody can sign off before loading has ended.
- A new document doesn't cancel a signature. So the second side can attach one and close the claim before the first has answered it.
- The office invites a customer's people, and nobody else vouches for them. Each port call lists everyone who has been invited to act for its customer, marking those who are disabled or yet to join, and each move shows the address that made it. So customers see the addresses of the office's people who act on their port calls.
- Disabling someone, or making them a member, withdraws all of their unused invitations, even expired ones. Making an admin staff withdraws those to the office. Whoever made the change is told the addresses, in a notice that stays until it's dismissed or the page is reloaded. Undoing the change brings none back.
- A person acts for one customer or for the office, and can't be moved between them. Disable them, and invite another address.
- A closed claim has the name that its customer had at the second signature. One that closed before names were saved keeps the name that it had at that upgrade. Other port calls follow a rename, even void ones. The list of who acts for the customer isn't part of a claim, and stays up to date.
- No two customers share a name, even in another case, with extra spaces or invisible characters, or with other accents, breathings or diaereses on Greek letters. Accents on other letters count. Twins that were already saved stay, and can be renamed.
- Hebrew and Arabic names run from right to left, each in its own place in the line. The invisible characters that force a direction (U+202A to U+202E, and U+2066 to U+2069) are ignored in names, labels and reasons, and dropped from the name of a file that's attached. A correction or a rename is refused if a text that it changes has one. An offer's note is a paragraph of its own, and is shown as it was typed.
- Voiding takes a reason of 1 to 200 characters and a confirmation, and is refused if the port call has been corrected since the person saw it. The office sees it marked "Void" in the list, on its screen and on its statement, and its screen says who voided it, when and why.
- A void port call is in none of the list's totals, and is nobody's turn. Its figures are struck through in the office's list, and its screen doesn't say what accepting would leave. Its open periods and a waiting signature stay on the record as they were.
- On a screen of 360 pixels or more, every amount on a port call and in the list is whole and clear of its neighbors. To make room, long names wrap, and below about 1,100 pixels the list leaves out its small timelines.
- A document can't be removed once it's attached.
- Limits: the years 2000 to 2098, a stay of 366 days, 30 holidays, $1,000,000 a day, 100 periods and 50 documents from each side on a port call, 50 offers from each side on a period, and 10 MB for a document.
