# Reviews

## 2027-01-09, at 1a6ee07
Two small bugs. Nothing broke the brief's four rules, lost data or let in someone who shouldn't be there.

### Bugs, worst first
1. **A search doesn't find a laptop by the text that it was checked in with.**
   - Input: check in a laptop with a faulty screen and the serial number `UY`, U+200B, `123`, as pasted with a zero-width space, beside a donor. Paste the same text into Search, on Laptops and on the bench list.
   - Right answer: both find UY123. NOTES.md says that invisible characters are dropped from a serial number, and a second check-in of that text is told "UY123 is already checked in".
   - What it did: "No results" and "No proposed repair matches that search.", with what looks like UY123 in the box. A leading U+FEFF does the same, and so does a scanner's U+001D. U+200E and U+00AD are fine.
2. **Characters that would be dropped count towards a serial number's limit.**
   - Input: check in 40 X's and a trailing space, or U+200E and 40 Y's, or 21 ñ's that are each sent as n and U+0303.
   - Right answer: each is accepted. NOTES.md says that outer spaces and invisible characters are dropped, and that the limit of 40 applies to the capitals, of which there are 40, 40 and 21.
   - What it did: refused each with "Enter a serial number of up to 40 characters."

### For the owner to decide
Each of these was seen, and none breaks a written rule.
- **A technician can't stop taken-out storage that turns out not to be wiped.** Take out D's storage, and then learn that its box was ticked by mistake. D's box is now unticked already, so saving it does nothing, and a technician's write-off is refused. A was proposed with that storage, finished and listed as "Ready to go". Only an engineer's write-off, or claiming a repair to report it, stops that. While it's still in D, anyone can.
- **A taken-out part keeps a wrong type.** Take out D's screen, and then correct D to a model with another screen. The correction is accepted, and that screen is still proposed for the model that it doesn't fit.
- **Removing a laptop forgets that it gave a part.** Take out D's screen, remove D, and check its serial number in again. With a faulty screen, D is proposed for repair with its own. With a working one, the screen can be taken out a second time.
- **A take-out can cost a laptop that no repair needs.** D had only a faulty battery, and was "For parts" for A's unclaimed proposal. Once its keyboard was taken out, it stayed so, though A was removed and a battery arrived. This is the open question in NOTES.md.
- **Unwiped storage can drop off the records.** A laptop whose faulty, unwiped storage is replaced is "Ready to go", and nothing lists the drive that came out. An engineer can also remove a laptop with unwiped storage in it.
- **Ticks on Laptops only last while their rows are on the page.** Turning the page drops them, and so does a colleague's check-in that pushes a ticked row off it. "Send back" then sends fewer, and only the count shows that.
- **A full depot can be slower than README.md's 0.6 s.** With 10,000 unwiped laptops of one model, each with faulty storage and two other faults, the bench list, Shortages, Laptops and a laptop's screen each took 2.7 to 2.9 s. The last of ten bench lists at once took 5.3 s.

### What was tried
- On the built server, about 11,500 random calls of 14 kinds, by three people and four at a time, with one of each four repeated. After each round the plan, the shortages, the statuses and each delivery's numbers and history agreed with a model that was written for this review. No call got a 500, and nothing changed over 48 kills and restarts.
- Four stores that the first release saved, with misspelled and twin serial numbers. Each opened with the same statuses and tickets, and passed the same random calls. A store that had lost its last 20 KB was refused as damaged.
- Visitors, technicians and engineers calling what they may not, inviting an address that's taken, and two admins demoting each other at once.
- In the page: lost replies and reloads, forms and confirmations that a colleague overtakes, taking out twice, odd addresses and model names, and the longest text at a phone's width, where a crate of 40 wide letters runs off a laptop's heading.
- Two slips, planted in a copy, left every claim proved: a report of a bad screen that marks its donor's storage as wiped, and a check in src/rules.stet that refuses every claim with a donor. README.md now names both gaps.
