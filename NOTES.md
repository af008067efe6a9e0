# Notes

## Rules that must always hold
1. No part is promised twice, even when two technicians claim repairs at once.
2. Once a laptop gives parts it's never repaired, and a part that's taken out counts as given. One that's repaired gives no parts unless it has been held back since.
3. A repair is proposed, or claimed, only if every fault can be fixed, each with a working part that fits.
4. Storage that hasn't been wiped is never reused. It isn't promised to another laptop or taken out, and no laptop is finished or sent back with it inside. A laptop's own storage counts as reused, so its repair can be proposed and claimed, but not finished, before the wipe.
5. The laptops with the fewest faults are proposed first, and each part comes from the most broken laptop that has one to give, unless a loose part that fits is left. Then it comes from the most broken that's beyond repair or already gives parts, or else from the oldest delivery that has one left.
6. A repair has one technician. Only they, or an engineer, can change it, except that anyone can report its storage as not wiped. Nobody can once it's finished.
7. Shortages lists what today's waiting laptops need, less what's spare, and every waiting laptop is named on at least one card.
8. Two serial numbers that differ only in capitals, or in what can't be seen, can't both be checked in at once.
9. A laptop that's held back doesn't leave until its record shows every part working or replaced since the hold, and the storage now in it wiped.
10. Holding back never frees a part that a finished repair took, and never loses any history.
11. For every delivery, the free, promised, fitted and written-off parts add up to the number delivered, and none is below zero, even when people act at once.
12. While a loose part that fits is left, that part is never taken from a laptop that isn't beyond repair and gives nothing yet, to a claimed repair, an earlier proposal or the loose stock.
13. A delivery is never edited or removed. Recording one, or writing off free parts, never changes a claimed repair.
14. Data that an earlier release saved still opens, with the same plan and shortages, apart from the order of tied cards. A depot with no deliveries gets those that it got before there were loose parts.
15. Loose stock gains a part that's taken out just when its laptop loses it, and only once, even when two people act at once. The laptop's record shows it as missing from then on.
16. Until a laptop is sent back, anyone who learns that the storage meant for it isn't wiped can stop that storage from leaving.
17. A laptop is checked in with the crate and the model that were last chosen, however slow the network is.
18. A laptop at the depot is found on Laptops by the text that its serial number was entered with.
19. After a check-in that's saved, no field looks wrong until someone makes a new mistake.
20. Whoever releases someone else's repair by reporting its storage as not wiped is asked to tell its technician.

| Who | May see | May do |
|-|-|-|
| A visitor | The sign-in form | Nothing. People join by invitation |
| A technician | Every model, laptop, repair and delivery, and their colleagues' names | Check laptops in, correct their records, record a wipe or a delivery, take parts out, claim repairs, finish or release their own, report any open repair's storage or one free drive as not wiped, hold back any repaired laptop, and send laptops back |
| An engineer | Also everyone's email address | Also list models and what they share, finish or release anyone's repair, remove a laptop, write off free loose parts, and invite, disable or enable technicians, even one whom an admin disabled |
| An admin | The same | Also give roles, and disable anyone else |

## Other rules
- A proposal promises nothing. Parts are set aside when a repair is claimed, and any proposal can be claimed, not just the first.
- A claim gets the donors and the deliveries that the plan has at that moment. If those aren't the ones that the list showed, the technician is told. One that's made out of order gets what the list has, even if it's then the first to open a laptop while a loose part is free.
- Among laptops with as many faults, the one that arrived first is proposed first. The plan follows this order even where another might fix more laptops.
- The most broken laptop is one that's beyond repair, and then the one with the most parts that are faulty, missing or already promised. In a tie, one that already gives parts comes before one that could still be saved, and then the latest to arrive.
- A laptop that can't be fixed today may give parts to one with more faults, if nothing more broken has the part and no loose one is left. The most broken gives first even if it's waiting, and one that's "For parts" has the part to spare.
- A laptop with no faults never gives parts. So a donor's last fault can't be cleared until the repairs that take from it are released, or one of them is finished. A missing part counts as a fault. One that's beyond repair is never proposed, but gives parts.
- Shortages counts each part and type once every proposed repair has its parts. The number short is how many waiting laptops have it faulty or missing, less the number spare, and there's a card only if that's above zero.
- A part is spare if it's in a laptop that's "For parts", works, is wiped if it's storage, and isn't promised, given or used by a proposal. One inside a waiting laptop isn't. A free loose part that no proposal uses is spare too.
- A card names every waiting laptop that needs its part, and says how many are spare if any are. The most short comes first, then screens, keyboards, batteries and storage, and then the types by name, where capitals and what can't be seen don't count.
- A storage card names unwiped storage that would fit, from the most broken laptop down, up to the number short. That may be in a waiting laptop.
- Releasing a repair frees its parts, which the technician is told to put back. A donor that then gives nothing, and has had no part taken out, can be repaired again.
- If a promised part turns out faulty, missing or unwiped, the donor's record is corrected, or that one loose part is written off with the problem as its reason. The repair gets another by rule 5, ahead of any proposal, or is released if there's none. A report, a finish or a release from a screen that doesn't show that report yet is refused.
- Anyone can report that an open repair's storage isn't wiped, which does what its technician's own report does. Whoever makes it, the history of the laptop that's being repaired names them and the storage, and while that repair is open, its ticket does too and says that it must come out. Both name the donor or the crate as it was at that moment. If the repair isn't theirs, whatever their role, they're told that its technician's ticket now says so. If it's released, there's no ticket left, so they're asked to tell its technician, and that stays until it's dismissed.
- An engineer who reports a faulty or missing part on someone else's repair gets the words that its technician would.
- Unticking a donor's wipe is refused while a repair has its storage. The refusal says to report it on that repair, or once that's finished, to hold its laptop back, or to untick that one's box if it's already held back.
- A correction to a laptop or a model is refused if it would spoil a repair. The faults and the model of a repaired laptop can't be edited until it's held back.
- Marking a laptop's storage as not wiped stops it from leaving. Once a finished repair has replaced its storage, that correction is refused instead, and the technician is told to hold it back.
- A laptop can be held back once its repair is finished, until it's sent back. That records its condition now, and is refused unless a part is faulty or missing, its storage isn't wiped, or it's beyond repair.
- A laptop that's held back is treated as one that has just been checked in with that condition, and counts as the latest to arrive. It's still one laptop, with its serial number, model, crate, note and history.
- Its earlier repair stays finished, and counts in "Repaired so far". That repair's donors are never repaired, and their screens still show the parts as given to it. Its own screen no longer shows those parts as replaced.
- A mistaken hold is undone by correcting the record, which doesn't give back its old place in the order of arrival. It can only be held back again after another repair.
- Of a hold and a sending back, or of two holds, that are made at once, just one succeeds.
- Two models share a part if they have the same type of it. Capitals don't matter in a type or a model's name.
- In a serial number, a crate, a type or a model's name, invisible characters and outer spaces are dropped, and any run of spaces becomes one. A space still counts, so "A 1" isn't "A1".
- Every letter of a serial number or a crate is saved in capitals, with its accent, at check-in and in a correction. So "ñ1" is "Ñ1", which isn't "N1". The limit of 40 characters applies to the capitals, where ß is SS. It also counts the text as it was typed, with any spaces or invisible characters that would be dropped.
- The searches on Laptops and the bench list ignore capitals, accents and whatever check-in drops, in older records too. So do the suggestions for a type.
- An older record keeps its spelling until it's corrected, and its serial number counts as taken in any spelling that matches. Two older records that share one both stay, and both may give parts, but a correction to one that isn't spelled by these rules is refused until either gets another serial number, is removed or has left.
- A serial number can only be checked in again once that laptop has been sent back, and then gets a new record.
- At check-in, the crate and the model stay as they were last chosen, until the page is reloaded, and can be changed while a save is under way. A serial number that's typed then is entered once the save is done. If they've left that field by then, or pressed Enter, or the save is refused, a notice quotes it instead. Nothing else is taken during a save.
- A field that's refused is marked, with its reason. At check-in and in a correction, an empty crate or serial number is only marked once someone tries to save it.
- At check-in, storage counts as not wiped until its box is ticked. Missing storage can't be marked as wiped. For the sake of scanners, Enter only saves a laptop from the button. In the crate or the serial number, it moves on.
- Wherever plain Enter doesn't save, nor does Enter with Shift, Ctrl, Alt or Meta. Those never save from a field for a part's type.
- If any of the laptops that are sent back together isn't ready, none is sent. The record of one that has left can't be changed.
- A laptop that's part of a repair, or has been held back, can't be removed, and nor can a model that any laptop has.
- The depot holds at most 10,000 laptops, but more aren't refused.
- A request of over 64 KiB is refused, such as a search that long.
- The app is in English.

### Loose parts
- A delivery is 1 to 500 of one part, with their type, their crate and an optional note. The type has to match one that a listed model has for that part, and is saved as that model spells it. Its crate is spelled as at check-in, and Enter there only moves on.
- Storage is refused unless its box, which starts unticked, says that it's new or wiped. It then counts as wiped.
- Each Shortages card opens the form with its part, type and number short, even if that's over 500.
- A loose part is left if it's free and no earlier proposal uses it. A repair may mix loose parts with donors' parts. A laptop that's opened for one of a proposal's parts doesn't yet count as giving when its other parts are chosen.
- Claiming promises a loose part, releasing frees it, and finishing fits it for good, even if the laptop is then held back.
- The bench list, the ticket and the laptop's screen say when a part is loose, and name its crate.
- An engineer's write-off takes a number of free parts and a reason, and can't be undone. It's refused if more of that delivery have been written off since their screen showed it. A reason, like a note, has up to 500 characters.
- On the screen of a delivery of storage, anyone can report one free drive as not wiped. After a confirmation it's written off, with the reason "Not wiped". That's refused if none is free, or if more have been written off since their screen showed it.
- Deliveries are listed with the newest first. Each has a history of who did what and when, which links to each laptop unless that has been removed.
- A delivery keeps its type when a model changes, and is marked while it fits no listed model. A model that's given a matching type takes the delivery's spelling, as it would another model's.

### Taking a part out
- A working part can be taken out of a laptop that's "For parts" at that moment. It's refused if a claimed repair has the part or a finished one took it, and for storage that isn't wiped. A part that's only proposed can be taken out.
- It becomes the newest delivery, of one, with the type that the laptop's model has then. Its crate is spelled as at check-in, and Enter there only moves on.
- Its laptop counts as already giving parts, so its other parts are used before loose ones. Storage that's taken out leaves its laptop's record as missing, and so not as wiped.
- Its laptop is never repaired, and stays "For parts" for good. That holds even if the part is never used, or the laptop was only "For parts" for an unclaimed proposal or by mistake. The form warns of that.
- A correction is refused if it marks that part as anything but missing. The rest of the record can still be corrected, even the model, and the delivery keeps its own type and crate.
- The two histories each have one entry for it, which links to the other.
- Taking a part out doesn't make its laptop part of a repair, even once the part is fitted, so an engineer can still remove it. Its deliveries stay.
