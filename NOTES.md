# Notes

## Rules that must always hold
src/rules.stet finds each of these in the code, by its number.

1. No part is promised twice, even when two technicians claim repairs at once.
2. Once a laptop gives parts it's never repaired, and a part that's taken out counts as given. One that's repaired gives no parts unless it has been held back since.
3. A repair is proposed, or claimed, only if every fault can be fixed, each with a working part that fits.
4. Storage that hasn't been wiped is never reused. It isn't promised to another laptop or taken out, and no laptop is finished or sent back with it inside. A laptop's own storage counts as reused, so its repair can be proposed and claimed, but not finished, before the wipe.
5. The laptops with the fewest faults are proposed first, and each part comes from the most broken laptop that has one to give. But while a loose part that fits is left, no other laptop is opened. The part then comes from the most broken that's beyond repair or already gives parts, to a claimed repair, an earlier proposal or the loose stock, or else from the oldest delivery that has one left.
6. A repair has one technician. Only they, or an engineer, can change it, except to stop its storage. Nobody can once it's finished.
7. Until a laptop is sent back, anyone who learns that the storage meant for it isn't wiped can stop that storage from leaving. If that releases someone else's repair, they're asked to tell its technician.
8. A laptop that's held back doesn't leave until its record shows every part working or replaced since the hold, and the storage now in it wiped. Holding back never frees a part that a finished repair took, and never loses any history.
9. For every delivery, the free, promised, fitted and written-off parts add up to the number delivered, and none is below zero, even when people act at once.
10. A delivery is never edited or removed. Recording one, or writing off free parts, never changes a claimed repair.
11. Loose stock gains a part that's taken out just when its laptop loses it, and only once, even when two people act at once. The laptop's record shows it as missing from then on.
12. Two serial numbers that differ only in capitals, or in what can't be seen, can't both be checked in at once.
13. Shortages lists what today's waiting laptops need, less what's spare, and every waiting laptop is named on at least one card.
14. A laptop at the depot is found on Laptops by the text that its serial number was entered with.
15. A laptop is checked in with the crate and the model that were last chosen, however slow the network is.
16. After a check-in that's saved, no field looks wrong until someone makes a new mistake.
17. Data that an earlier release saved still opens, with the same plan and shortages, apart from the order of tied cards.

| Who | May see | May do |
|-|-|-|
| A visitor | The sign-in form | Nothing. People join by invitation |
| A technician | Every model, laptop, repair and delivery, and their colleagues' names | Check laptops in, correct their records, record a wipe or a delivery, take parts out, claim repairs, finish or release their own, report any open repair's storage or one free drive as not wiped, hold back any repaired laptop, and send laptops back |
| An engineer | Also everyone's email address | Also list models and what they share, finish or release anyone's repair, remove a laptop, write off free loose parts, and invite, disable or enable technicians, even one whom an admin disabled |
| An admin | The same | Also give roles, and disable anyone else |

## Other rules

### The plan
- Among laptops with as many faults, the one that arrived first is proposed first. The plan follows this order even where another might fix more laptops. A missing part counts as a fault, and a laptop that's beyond repair is never proposed.
- The most broken laptop is one that's beyond repair, and then the one with the most parts that are faulty, missing or already promised. In a tie, one that already gives parts comes before one that could still be saved, and then the latest to arrive.
- A laptop with no faults never gives parts. One that can't be fixed today may, even to one with more faults, and even if a less broken one that's "For parts" has the part to spare.
- A loose part is left if it's free and no earlier proposal uses it. A repair may mix loose parts with donors' parts. A laptop that's opened for one of a proposal's parts doesn't yet count as giving when its other parts are chosen.

### Repairs
- A proposal promises nothing, and any can be claimed, not just the first. A claim gets the sources that the plan has for it at that moment, and the technician is told if those aren't the ones that the list showed.
- The bench list, the ticket and the laptop's screen say when a part is loose, and name its crate.
- Releasing a repair frees its parts, which the technician is told to put back. A donor that then gives nothing can be repaired again.
- If a promised part is reported as faulty, missing or unwiped, the donor's record is corrected, or that one loose part is written off with the problem as its reason. The repair gets another by rule 5, ahead of any proposal, or is released if there's none. A report, a finish or a release from a screen that doesn't show that report yet is refused.
- If any of the laptops that are sent back together isn't ready, none is sent.

### Storage that turns out not to be wiped
- If an open repair has it, anyone can report it on that repair. The history of the laptop that's being repaired then names them, and the donor or the crate as it was at that moment. So does the ticket, which says that the drive must come out.
- Whoever reports it on someone else's repair, whatever their role, is told that its technician's ticket now says so. If the repair is released, they're asked to tell its technician, and that stays until it's dismissed. For a faulty or missing part, an engineer gets the words that its technician would.
- If it's a free loose drive, anyone can report it on its delivery's screen. After a confirmation it's written off, with the reason "Not wiped".
- Otherwise, unticking a laptop's wipe stops it from leaving. That's refused if a repair has its storage, or a finished one has replaced it. The refusal says how to stop the drive, unless it has left: report it on the repair, hold back the laptop that it's in, or untick that one's box if it's already held back.

### Corrections and removals
- A correction to a laptop or a model is refused if it would spoil a repair. The faults and the model of a repaired laptop can't be edited until it's held back, and the record of one that has left can't be changed at all.
- A donor's last fault can't be cleared until the repairs that take from it are released, or one of them is finished.
- A laptop that's part of a repair, or has been held back, can't be removed, and nor can a model that any laptop has. One that has only had parts taken out can be, even once they're fitted, and their deliveries stay.

### Holding back
- A laptop can be held back once its repair is finished, until it's sent back. That records its condition now, and is refused unless a part is faulty or missing, its storage isn't wiped, or it's beyond repair. Of a hold and a sending back, or of two holds, that are made at once, just one succeeds.
- It's then treated as one that has just been checked in with that condition, and counts as the latest to arrive. It's still one laptop, with its serial number, model, crate, note and history.
- Its earlier repair counts in "Repaired so far", and the donors' screens still show the parts as given to it. Its own screen no longer shows those parts as replaced.
- A mistaken hold is undone by correcting the record, which doesn't give back its old place in the order of arrival. It can only be held back again after another repair.

### Shortages
- Shortages counts each part and type once every proposed repair has its parts. The number short is how many waiting laptops have it faulty or missing, less the number spare, and there's a card only if that's above zero.
- A part is spare if it's in a laptop that's "For parts", works, is wiped if it's storage, and isn't promised, given or used by a proposal. So is a loose part that's left.
- A card names every waiting laptop that needs its part, and says how many are spare if any are. The most short comes first, then screens, keyboards, batteries and storage, and then the types by name.
- A storage card names unwiped storage that would fit, from the most broken laptop down, up to the number short. That may be in a waiting laptop.
- Each card opens the form for a delivery with its part, type and number short, even if that's over 500.

### Loose parts
- A delivery is 1 to 500 of one part, with their type, their crate and an optional note. The type has to match one that a listed model has for that part, and is saved as that model spells it.
- Storage is refused unless its box, which starts unticked, says that it's new or wiped. It then counts as wiped.
- Claiming promises a loose part, releasing frees it, and finishing fits it for good.
- An engineer's write-off takes a number of free parts and a reason, which like a note has up to 500 characters. It can't be undone. It's refused, as is a report of a free drive, if too few are free, or more have been written off since the screen showed them.
- Deliveries are listed with the newest first. Each has a history of who did what and when, which links to each laptop unless that has been removed.
- A delivery keeps its type when a model changes, and is marked while it fits no listed model. A model that's given a matching type takes the delivery's spelling, as it would another model's.

### Taking a part out
- A working part can be taken out of a laptop that's "For parts" at that moment, unless a claimed repair has the part or a finished one took it. A part that's only proposed can be taken out.
- It becomes the newest delivery, of one, with the type that the laptop's model has then. The two histories each have one entry for it, which links to the other. Storage that's taken out leaves its laptop's record as missing, and so not as wiped.
- Its laptop stays "For parts" for good, even if it only was for an unclaimed proposal or by mistake. The form warns of that.
- The rest of that laptop's record can still be corrected, even the model, and the delivery keeps its own type and crate.

### Spelling and searching
- In a serial number, a crate, a type or a model's name, invisible characters and outer spaces are dropped, and any run of spaces becomes one. A space still counts, so "A 1" isn't "A1".
- Every letter of a serial number or a crate is saved in capitals, with its accent. So "ñ1" is "Ñ1", which isn't "N1". The limit of 40 characters applies both to the text as it was typed and to the capitals, where ß is SS.
- Two models share a part if they have the same type of it. Types and models' names are compared and ordered without regard to capitals.
- The searches on Laptops and the bench list ignore capitals, accents and whatever check-in drops, in older records too. So do the suggestions for a type.
- A serial number can be checked in again once its laptop has been sent back, and then gets a new record.
- An older record keeps its spelling until it's corrected, and its serial number counts as taken in any spelling that matches. Two older records that share one both stay, and both may give parts, but a correction to one that isn't spelled by these rules is refused until either gets another serial number, is removed or has left.

### Forms
- At check-in, storage counts as not wiped until its box is ticked. Missing storage can't be marked as wiped.
- At check-in, the crate and the model stay until the page is reloaded, and can be changed while a save is under way. A serial number that's typed then is entered once the save is done. If they've left that field by then, or pressed Enter, or the save is refused, a notice quotes it instead. Nothing else is taken during a save.
- A field that's refused is marked, with its reason. At check-in and in a correction, an empty crate or serial number is only marked once someone tries to save it.
- For the sake of scanners, Enter only saves a laptop from the button, and in any crate or serial number it moves on. Wherever plain Enter doesn't save, nor does Enter with Shift, Ctrl, Alt or Meta. Those never save from a field for a part's type.
- A request of over 64 KiB is refused, such as a search that long.
