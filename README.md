# Laptop Triage

A repair depot's bench list. It works out which broken school laptops can be fixed with parts from the others, or with loose parts that have been bought.

An engineer lists the models, and the screens, keyboards, batteries and storage that they share. Technicians check laptops in, claim a proposed repair, and get a ticket that names the laptop and crate that each part comes from. They can report a bad part and get another, finish the repair, and send the laptop back to school. If a repaired laptop turns out bad, anyone can hold it back, and it starts again as if it had just been checked in. The app also shows which parts are short, which storage is worth wiping, and who did what to each laptop. The app is in English, and NOTES.md has its rules.

Anyone can record a delivery on the Loose parts screen, or from a Shortages card. Repairs use salvage first, then loose parts, and only then open another laptop. Each delivery shows how many of its parts are free, promised, fitted and written off, and has its own history. It's never edited, so an engineer undoes a mistake by writing the parts off.

On the screen of a laptop that's "For parts", anyone can take out a working part and name a crate for it. It becomes a delivery of one, and the laptop shows it as missing and is never repaired. A part that a repair has can't be taken out, and nor can storage that isn't wiped.

Anyone who learns that storage isn't wiped can stop it. If an open repair has it, they report it under "Problem?" on that repair's ticket, which then warns its technician. If it's a free loose drive, they report it on its delivery's screen. If the repair is finished, they hold the laptop back. Otherwise they untick the box in its laptop's record.

Shortages lists what today's waiting laptops need, less what's spare. Getting just those parts may not fix them all: once parts arrive the plan is made afresh, and may take a waiting laptop apart.

## Limits
- **Scanning.** A second scan in "Take out" presses its button. At check-in, a scan that lands in Model can change the model, and one with a space in it can tick the box that has the focus.
- **Typing during a save.** At check-in, a serial number that's scanned with its Enter, or left for another field, before the last laptop has been saved has to be entered again. A notice says so.
- **Length.** Spaces and invisible characters count towards the 40 of a serial number or a crate, even if they'd be dropped. On a phone, a very long crate can run off a laptop's heading.
- **Unwiped drives.** Nothing lists an unwiped drive that a repair has replaced, or one in a laptop that an engineer has removed. Reporting one loose drive casts no doubt on the rest of its delivery. While a repair is replacing a laptop's storage, that laptop's own box is about the old drive, so unticking it doesn't stop the new one.
- **Wrong models.** A donor's model can't be corrected once a repair has one of its parts, even if that would still fit. A part that has been taken out keeps its type if its laptop's model is corrected.
- **Taking a part out.** That laptop is never repaired, even if no repair turns out to need it. But if it's removed and checked in again, the app forgets that it gave a part.
- **Ticks on Laptops** only last while their rows are on the page. Turning the page drops them, and a colleague's check-in can, so check the number before you send laptops back.
- **Invitations.** Disabling someone leaves open those that they sent, and People doesn't say who sent each. One that can't be delivered, as to an address with ñ in it, only shows in the server's log.
- **Speed.** A full depot's screens usually take about 0.6 s. With 10,000 unwiped laptops of one model that all wait for parts, they took nearly 3 s, and longer with several people at once.

## Starting it

    ADMIN_EMAIL=you@example.com ADMIN_PASSWORD=a-long-password stet run --watch

Open http://127.0.0.1:8081, sign in, add a model, and invite your colleagues on the People screen. `stet run` prints the mail that it would send. The server also starts with no settings, but nobody can sign in until it has had an admin, since people only join by invitation. Any admin can demote or disable another. Watching and testing need Node 22.15 or later, and a few tests of the keyboard need Chromium.

    stet prove --thorough
    stet test --thorough --scripts
    stet build && slow/large_depot.py

## What's proved
A donor is a laptop that gives parts. The plan is the list of proposed repairs, and a report says that a promised part is bad.

Of everything that's saved, whatever anyone does (src/state_spec.stet and src/state.stet):
- No part is promised twice. A delivery's free, promised, fitted and written-off parts add up to the number delivered, and none is below zero.
- A delivery is never edited or removed, and a write-off is never undone. A technician can write off only one of its parts at a time, and unless it's storage, only while changing an open repair that had one.
- No laptop both gives a part and has a repair, apart from repairs that were finished before it was held back.
- A part is only taken out if no repair has it, and it's on record as working, and as wiped if it's storage. It becomes just one delivery of one, of its model's type, as it's marked as missing. It stays missing, and its laptop is never repaired.
- A finished repair never changes. If its laptop is held back, its parts stay given, and their donors are never repaired.
- A laptop only gives parts to a repair if it has a fault, is beyond repair, or has already lost a part to a finished repair.
- Until its laptop is held back, a repair has a working part for every fault, and those parts fit for as long as it's open.
- Storage is only promised if it's recorded as wiped. No repair is finished, and no laptop is sent back, with storage that isn't. Replacement storage goes by its donor's record, or its delivery's.
- No change marks a laptop's storage as not wiped and leaves it ready to go.
- A laptop is only sent back if its record shows every part working, or replaced since it was last held back. Its record never changes after that.
- Only a laptop whose repair is finished is held back. That always leaves it unfit to be sent, and it's never removed afterwards.
- Nobody claims a repair in another's name, it keeps its technician, and only they or an engineer change it while it's open. The one exception is a change that marks its storage as not wiped or writes that off, which can only swap that part or release the repair. Only an engineer changes the models or removes a laptop. An admin counts as an engineer.
- No check-in or correction gives a laptop a serial number that matches another's at the depot. Which spellings match is only tested, and older records may already share one.
- A laptop that's checked in or held back comes after all earlier ones, and so does a new delivery.
- Nothing in a laptop's or a delivery's history is changed or removed.

Of the plan (src/stock.stet and src/planner_spec.stet):
- The planner is given every laptop at the depot that has no repair since any hold, and no other, with its saved condition, types and arrival. A part is marked as promised just when it has been taken out or a saved repair has it, even one from before a hold. It's also given every delivery that has parts free, with its part, its type and the number free.
- Each proposal fixes every fault with free, working parts that fit, and takes no unwiped storage. A laptop is only taken from if it has a fault, is beyond repair or already gives parts.
- No two proposals have the same part of a donor, and together they use no more of a delivery than is free. None repairs a laptop that another takes from.
- Each proposal is for the laptop with the fewest faults, and then the earliest to arrive, of those that can be fixed with what the proposals before it leave.
- Each part comes from the most broken laptop that then has one to spare, in the order that NOTES.md gives. While a loose one is left, that only goes for laptops that are beyond repair or already give parts, and the oldest delivery comes next.
- No proposal opens a laptop that could still be saved, unless the proposals before it use every loose part that fits. A repair that's claimed out of order keeps the list's sources, so it may open one while a loose part is still free.
- The stock that the plan leaves is the stock that it was given, less the proposals' laptops and parts. No laptop in it could be fixed.

Of what people do (src/repairs.stet, src/bad_parts.stet, src/holds.stet, src/deliveries.stet and src/take_outs.stet):
- A claim is accepted just when its laptop is proposed at that moment and has the faults that were shown. It saves and returns that proposal's sources.
- A release, a finish or a report is accepted just when the repair is open, is as it was shown, and is the caller's own or the caller is an engineer. A finish also needs wiped storage, and a report has to name a part that the repair takes, and a problem that it can have. A report that its storage isn't wiped is accepted from anyone, and adds an entry in their name to that laptop's history. Which drive the entry names, and that the ticket shows it, are only tested.
- A release frees each of its loose parts, and a finish frees none.
- A report marks the donor's part as no good, or writes off that one loose part. It gets another in the plan's order of sources, ahead of any proposal, and the repair is only released if there's none. The repair is then no longer as it was shown, so the same report isn't accepted again.
- A hold frees no part, and its loose ones stay fitted. It makes its laptop the latest to arrive, keeps its serial number, model, crate and note, and changes no other laptop.
- No claim, release, finish, report or hold changes another repair.
- An engineer's write-off is accepted just when that many are free, it has a reason, and none has been written off since it was shown. Neither it nor a new delivery changes any repair.
- Anyone's report of a free drive is accepted just when the delivery is of storage, has one free, and has had none written off since it was shown. It writes off just one, and changes no other delivery and no repair.
- A take-out is accepted just when it names a crate, its laptop is "For parts", and the part works, is wiped if it's storage, and hasn't been promised, given or taken out. A laptop is "For parts" if it's beyond repair or gives parts, even if only to a proposal.
- A take-out adds one free part in that crate, and marks that part as missing. It changes no other part, laptop or delivery, and no repair. One that's refused changes nothing.

Of what's shown (src/shortages_spec.stet and src/standing.stet):
- A part has one card just when the laptops that the plan leaves waiting need more than are spare, and the card has the right numbers short and spare. Loose parts that the plan leaves count as spare.
- A card names just the waiting laptops that need its part, and every waiting laptop is on a card.
- The card with the most short comes first, and ties go by the part and then by the type's name. That capitals and invisible characters don't count in that name is only tested.
- A laptop's status is "Ready to go" just when it's at the depot, works, is wiped and isn't on a bench.

### Where the proofs stop
- They go by the records. That storage is only recorded as wiped when someone says so is only tested. A part that's taken out keeps the type and the wipe that were on record then, even if those were wrong. A laptop that's removed and checked in again is a new one, and may be repaired even if a part was taken out of it.
- "Accepted" means that the action itself doesn't refuse. The checks in the next section run after it, and it's only tested that they let every good change through.
- They end at what the server's functions save and return. Signing in, who has which role, the network and the page are only tested, and so is the copying of the plan, the statuses and each delivery's numbers into the lists and tickets.
- They trust Stet's store, including that it makes changes one at a time, and say nothing of a call that panics.
- They're about this release's changes. Data that another release saved is checked at start-up instead: for the four rules in SPEC.md's third paragraph, that parts which were given or taken out stay so, that each delivery adds up, and that each laptop's model is listed.
- Older data may have a donor with no faults, which goes on giving parts. Until its repairs are released or one is finished, it isn't proved that only broken laptops give parts.

## What's checked as it runs
Every rule in the first list above is also checked on every change, apart from the rule that only broken laptops give parts. Two more are only checked in that way: that serial numbers and crates are saved in capitals, and that only an engineer sets someone else's name.

## What's only tested
- The other statuses, the totals, the bench list, the tickets, the list of deliveries, and which storage to wipe. Drawn days of 140 steps run on the server, and after each step all of those are compared with a slow model of the depot (src/workday.tests and src/books.tests).
- That whatever is wrong with a laptop that's ready to go can be recorded from its screen. The test draws the repair and what's then found (src/holds.tests).
- That anyone can stop a laptop's storage from the screens, wherever it comes from and however far the repair has got (src/unwiped.tests).
- That each laptop is checked in with the crate and the model that were last chosen. The test draws what's changed, and which replies are late or lost (src/check_in.tests).
- That no field at check-in looks wrong after a save, and one that's refused is marked and says why. The test draws the mistakes, the late or lost replies, and what's done with the fields meanwhile. The other forms that stay on the screen after a save have an example each (src/check_in.tests).
- That whoever releases a colleague's repair by reporting its storage as not wiped is asked to tell them. The words are tested for each role on each side, each problem with storage, and each place that the next drive can come from (src/unwiped.tests).
- That Enter with another key doesn't save where plain Enter doesn't, in each field of the forms for a laptop, a hold, a take-out, a delivery and a model (src/enter.tests).
- That both searches find a laptop by the text that its serial number was entered with, for every character that check-in drops or changes (src/search.tests).
- Which check-ins, corrections, wipes, holds, removals, deliveries, changes to a model and sendings back are accepted, and what they save. The drawn days have all of those, and take-outs. That each refusal is explained is tested by examples.
- That two serial numbers match if they differ only in capitals, invisible characters or the kind of space, and likewise two types of a part, in a model or a delivery.
- Every screen, and what the history of a laptop or a delivery says.
- Races (src/races.tests). On the whole server, three drawn steps race, and have to end as some order of them would in the model, in about 200 runs of six races each. Three fixed races, for the last screens, for storage that's found unwiped and for a laptop that's held back as it's sent, get about 200 orders on the store alone, and 10 to 20 on the whole server. For the last loose part, a claim races two reports on the store alone, and a write-off on the whole server. Two take-outs of one part race each other on the whole server, and a claim as well on the store alone. A report of unwiped storage races a finish, and two reports of a free drive race each other, on the whole server.
- That data from the last three releases opens. That of the earlier two gives the plan and the shortages that it gave then (test/old_depot.py and test/old_deliveries.py), and the latest has its tied cards put in order and its drives stopped (test/old_take_outs.py).
- Screens that are out of date, lost replies, crashes and restarts.
- That visitors and people who have been disabled are refused, and that only engineers see email addresses. No table is private, since everyone at the depot may see all of the stock.
- Size. The plan is made afresh for each request, in a time that grows with the square of the stock. With 10,000 laptops on the shelves, which is the most that the depot holds, though more aren't refused, the bench list took 0.6 s, and about the same with 2,000 deliveries as well, and so did a take-out (slow/large_depot.py). Each part that's taken out is a delivery of its own, and with 40,000 that were free, each of those took 1.8 s in a run by hand.

The app knows only what people record. It can't tell whether storage was really wiped, or a part really taken out or put back.

## Reading the code
Start with src/state.stet, which has the data and its rules, then src/planner.stet, src/repairs.stet, src/holds.stet, src/deliveries.stet and src/take_outs.stet. src/access.stet says who may do what. The page starts in site/src/app.stet, and share/ has what both sides use.

The page uses Stet's look, data tables, dialogs, toasts, menus, tooltips and combobox. The bench list takes only the data table's pagination, since its order is a rule and shouldn't be sorted away. For that reason the table of deliveries can't be sorted either. There are no tabs, since a laptop's ticket, parts and history are read together. There are no keyboard shortcuts, since a barcode scanner types as a keyboard does, and could set them off.

## Putting it online
Stet's pages are experimental, and `stet doc KNOWN.pages` lists their known bugs.

For a hosting service, run `stet release --verify --target x86_64-linux-gnu` and then `stet deploy docker`, which adds a Dockerfile and out/backup. Ship everything in out/, and give it these settings. `stet doc DEPLOY BACKUPS` has the rest. The toolchain that this was written with can't verify a release or run `stet deploy docker`, so those steps, and restoring from a backup, haven't been tried.
- HOST=0.0.0.0 serves other machines, and PORT is 8080 by default. HOSTS lists the names that people call it by, separated by commas, such as notes.example.com or a router's nas.lan or nas.fritz.box. The server refuses any other, apart from an address or a local name such as localhost.
- STET_BEHIND_PROXY=https says that a proxy in front of it handles TLS. With no proxy, as on a local network, set it to `none`. Passwords and cookies then travel unencrypted.
- DATA is the folder that it saves in, which has to be on a disk that lasts. After the first start, set DATA_THERE=1, so that it won't start empty if that disk is missing. Back it up with `out/backup --from FOLDER --to NEW_FOLDER`, and never with cp.
- ADMIN_EMAIL and ADMIN_PASSWORD add an admin. Use an address that's yours, since its mail can reset the password. If no admin can sign in, a new address adds another.
- Once this release has saved a delivery or any repair, even one with no loose part, a release from before "Loose parts" won't start on the data, so going back to one takes a backup. Once a part has been taken out, the same goes for any release from before "Take out", and once a repair's storage has been reported as not wiped, for any from before its ticket warned of that.
- SMTP is the mail relay's HOST:PORT, and SMTP_LOGIN is user:password@HOST if it needs a login. MAIL_FROM is the sender's address, and SITE_URL is where a mail's links lead.
