# Reviews

## 2027-01-09, at 1a6ee07
Two small bugs. Nothing broke the brief's four rules, lost data or let in someone who shouldn't be there.

### Bugs, worst first
1. **A search doesn't find a laptop by the text that it was checked in with.**
   - Input: check in a laptop with a faulty screen and the serial number `UY`, U+200B, `123`, as pasted with a zero-width space, beside a donor. Paste the same text into Search, on Laptops and on the bench list.
   - Right answer: both find UY123. NOTES.md says that invisible characters are dropped from a serial number, and a second check-in of that text is told "UY123 is already checked in".
   - What it did: "No results" and "No proposed repair matches that search.", with what looks like UY123 in the box. A leading U+FEFF does the same, and so does a scanner's U+001D. U+200E and U+00AD are fine.
2. **Characters that would be dropped count towards a serial number's limit.**
   - Input: check in 40 X's and a trailing space, or U+200E and 40 Y's, or 21 ñ's that are each sent as n and U+0303.
   - Right answer: each is accepted. NOTES.md says that outer spaces and invisible characters are dropped, and that the limit of 40 applies to the capitals, of which there are 40, 40 and 21.
   - What it did: refused each with "Enter a serial number of up to 40 characters."

### For the owner to decide
Each of these was seen, and none breaks a written rule.
- **A technician can't stop taken-out storage that turns out not to be wiped.** Take out D's storage, and then learn that its box was ticked by mistake. D's box is now unticked already, so saving it does nothing, and a technician's write-off is refused. A was proposed with that storage, finished and listed as "Ready to go". Only an engineer's write-off, or claiming a repair to report it, stops that. While it's still in D, anyone can.
- **A taken-out part keeps a wrong type.** Take out D's screen, and then correct D to a model with another screen. The correction is accepted, and that screen is still proposed for the model that it doesn't fit.
- **Removing a laptop forgets that it gave a part.** Take out D's screen, remove D, and check its serial number in again. With a faulty screen, D is proposed for repair with its own. With a working one, the screen can be taken out a second time.
- **A take-out can cost a laptop that no repair needs.** D had only a faulty battery, and was "For parts" for A's unclaimed proposal. Once its keyboard was taken out, it stayed so, though A was removed and a battery arrived. This is the open question in NOTES.md.
- **Unwiped storage can drop off the records.** A laptop whose faulty, unwiped storage is replaced is "Ready to go", and nothing lists the drive that came out. An engineer can also remove a laptop with unwiped storage in it.
- **Ticks on Laptops only last while their rows are on the page.** Turning the page drops them, and so does a colleague's check-in that pushes a ticked row off it. "Send back" then sends fewer, and only the count shows that.
- **A full depot can be slower than README.md's 0.6 s.** With 10,000 unwiped laptops of one model, each with faulty storage and two other faults, the bench list, Shortages, Laptops and a laptop's screen each took 2.7 to 2.9 s. The last of ten bench lists at once took 5.3 s.

### What was tried
- On the built server, about 11,500 random calls of 14 kinds, by three people and four at a time, with one of each four repeated. After each round the plan, the shortages, the statuses and each delivery's numbers and history agreed with a model that was written for this review. No call got a 500, and nothing changed over 48 kills and restarts.
- Four stores that the first release saved, with misspelled and twin serial numbers. Each opened with the same statuses and tickets, and passed the same random calls. A store that had lost its last 20 KB was refused as damaged.
- Visitors, technicians and engineers calling what they may not, inviting an address that's taken, and two admins demoting each other at once.
- In the page: lost replies and reloads, forms and confirmations that a colleague overtakes, taking out twice, odd addresses and model names, and the longest text at a phone's width, where a crate of 40 wide letters runs off a laptop's heading.
- Two slips, planted in a copy, left every claim proved: a report of a bad screen that marks its donor's storage as wiped, and a check in src/rules.stet that refuses every claim with a donor. README.md now names both gaps.

## 2027-01-09, at 2dfd7db
A second look at the same code, mostly in a real browser, and at accounts, mail and the disk. It found two more bugs, both in the page. Nothing broke the brief's four rules as the records have them, or lost what had been saved.

### Bugs, worst first
1. **Entering the next serial number during a save checks that laptop in with an earlier crate and model.**
   - Input: list XO and MG, which share nothing. On Check in, save S1 as an XO in crate C1, with a faulty screen. Change the crate to C2 and the model to MG, enter S2, and press "Save and check in the next". Before the reply comes, click the serial number and type S3. Then tick "It's beyond repair" and save. This was seen in Chromium with 300 ms of latency, and in a scene with `:late_request(3s)`.
   - Right answer: S3 is an MG in C2, as S2 is. The screen says "The crate and the model carry over to the next."
   - What it did: once S2 was saved, the form kept "S3" and went back to C1 and XO, with no notice. S3 was saved as an XO in C1, and the next form began with those too. S1 was then proposed with S3's screen, which doesn't fit and isn't in that crate. If S2 is the first laptop since the page was opened, both fields go blank instead.
2. **Enter saves from a field if Shift is still down,** as it may be after typing a capital.
   - Input: in Chromium, press Shift+Enter in the serial number at check-in, in the crate of "Take out", and in the crate of a delivery, each with the form's other text filled in.
   - Right answer: nothing is saved. NOTES.md says that "Enter only saves a laptop from the button", and of both crates that "Enter there only moves on".
   - What it did: saved all three at once. The laptop was checked in with every part working, before anyone had looked at it. The part was taken out, which can't be undone, and the delivery was recorded, which can't be edited. At check-in, plain Enter and the keypad's are fine.

### For the owner to decide
Each of these was seen, and none breaks a written rule.
- **A technician can't stop unwiped storage that a colleague's repair has.** Ana claims A with D's storage. Bruno learns that it isn't wiped, and unticks D's box. That's refused, he may not release or report on her repair, and nothing tells her. She finished it, and A was "Ready to go". Only then can he hold it back.
- **A donor's wrong model can't be corrected once it has given a part, even if that part still fits.** D is an MG that was checked in as an XO, and the two share screens. Its screen goes to A. Correcting D to MG is refused, first because it "would spoil" the repair, which it wouldn't, and then for good, even after A has left. D can't be removed either, and its battery was still proposed for an XO. A test expects the first refusal, but NOTES.md only says that a repaired laptop's model is fixed.
- **One loose drive that isn't wiped casts no doubt on its delivery.** Of five, Ana reports hers as not wiped. She's given the next of the same five, Bruno's stays promised, and two stay free.
- **Scanning twice takes a part out.** The first scan's Enter moves to "Take it out", and the second's presses it. Check-in is guarded against that.
- **A scan in the wrong field can change a check-in.** With the focus still on Model, scanning MG0012345 changed XO to MG4. With it on "Its storage has been wiped", a scan with a space in it ticked the box.
- **Disabling an admin leaves their invitations open.** One that they'd sent for another admin was accepted afterwards, and could list everyone. People shows it as "Invited", but not who sent it.
- **An invitation that can't be delivered looks like any other.** The relay refused one address, and couldn't take peña@example.com. Only the server's log said so.

### What was tried
- In Chromium, on the built server: scans and Enter in the forms and a confirmation, typing during a slow save and before the page's script has loaded, a double click on Claim, a sign-out in another tab, a new type that's part of an old one's name, and links from serial numbers with punctuation.
- Accounts: links that were withdrawn, replaced or disabled, an engineer acting on an invited admin, other sessions after a new password, and restarts with a disabled or a new ADMIN_EMAIL. A mail that was queued while the relay was down arrived after a restart.
- The store: a file that can't grow, a second server on the same data, data behind a link, and DATA_THERE with none. Each was refused or opened rightly, and every check-in that had been accepted was kept.
- Size: 20 open bench lists followed a check-in a second at 9,900 laptops, and showed a claim within half a second. Shortages drew 10,000 waiting laptops in 1.4 s. Laptops took 0.2 s with 95,000 sent back, and 10,000 stripped donors added about 0.1 s to a full depot's bench list.
- `stet release` passed, but this toolchain can't verify it or run `stet deploy docker`. So out/backup and restoring from it weren't tried.
