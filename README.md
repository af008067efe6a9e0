# Laptop Triage

This web app is for a depot that repairs school laptops. It works out which broken laptops can be fixed with the screens, keyboards, batteries and storage of the others, or with loose parts that have been bought.

An engineer lists the models and the parts that they share. Technicians check laptops in, claim a proposed repair, and get a ticket that says where each part comes from. The app also shows which parts are short, which storage is worth wiping, and who did what to each laptop. It's in English, and NOTES.md has its rules.

## Starting it
You need Stet, and Node 22.15 or later. Run this in the project's folder, which keeps the depot's records in data/:

    ADMIN_EMAIL=you@example.com ADMIN_PASSWORD=a-long-password stet run --watch

Open http://127.0.0.1:8081, and sign in with that address and password. Everyone else joins by an invitation from the People screen, whose mail `stet run` prints instead of sending. Any admin can demote or disable another.

## A first repair
This example starts with an empty depot, and the admin can do all of it.

1. Open **Models**, and press **Add a model**. Enter `XO` as its name and as the type of each of its four parts, and press **Save**. Two models share a part if they have the same type of it.
2. Open **Check in**. Enter the crate `C1`, choose the model XO, and enter the serial number `A1`. Mark its screen as **Faulty**, tick **Its storage has been wiped**, and press **Save and check in the next**.
3. Enter the serial number `D1`. Mark its keyboard as **Faulty** and its battery as **Missing**, and save it too.
4. Open **Bench list**. It proposes A1, which has the fewest faults, with "Screen from D1". Press **Claim**.
5. The ticket says "Take the screen from D1", which is in crate C1. Press **Finish the repair**, and then **It's repaired**.
6. Open **Laptops**. A1 is "Ready to go", and D1 is "For parts". Open A1, press **Send back**, and then **Send**. It's now "Sent back".

When things go less smoothly:
- If a promised part is faulty, missing or not wiped, report it under **Problem?** on the ticket, and you get another if there is one.
- If a repaired laptop turns out bad, press **Hold back** on its screen. It starts again as if it had just been checked in.
- If parts are short, **Shortages** lists them. Record those that you buy on **Loose parts**. A delivery is never edited, so an engineer undoes a mistake by writing the parts off.
- To keep a working part of a laptop that's "For parts" in a crate, press **Take out** on its screen.

## What's proved
A proof covers every depot and whatever anyone does in it, where a test only covers what it tries. A *donor* is a laptop that gives parts, and the *plan* is the list of proposed repairs.

The four rules in SPEC.md are all proved:
1. **No part is promised twice.** No two repairs or proposals have the same part of a donor, and they never use more of a delivery than it has. That holds when two technicians claim at once, since the store makes changes one at a time.
2. **A laptop that gives parts is never repaired.** It has no repair and isn't proposed, though it may have been repaired before it was held back.
3. **A repair is proposed only if every fault can be fixed,** each with a free, working part that fits. A claimed repair keeps such a part for every fault until it's finished or released.
4. **Storage that hasn't been wiped is never reused.** Storage that isn't on record as wiped is never proposed for another laptop, promised or taken out. No repair is finished, and no laptop is sent back, with it inside.

So is the following.
- **The plan.** It's made from just the laptops and free loose parts that are on the shelves. It takes laptops and chooses parts in the order that NOTES.md gives, and leaves no laptop that could still be fixed. It only opens a laptop that could be saved once earlier proposals use every loose part that fits, though a repair that's claimed out of order keeps the list's sources, and so may open one sooner. A laptop only gives parts to a repair if it has a fault, is beyond repair, or has already lost a part.
- **Repairs.** The proofs say exactly when a claim, a release, a finish or a report of a bad part is accepted, and that none changes another repair. A claim saves its proposal's sources. A report marks that part as no good and gets the best other, and only releases the repair if there's none. A finished repair never changes.
- **Who may do what.** Only its technician or an engineer changes an open repair, except that anyone can report its storage as not wiped, which the history records in their name. Only an engineer changes the models or removes a laptop. A technician can write off only one of a delivery's parts at a time, and unless it's storage, only while changing an open repair that had one.
- **Sending back.** A laptop only leaves if its record shows every part working or replaced, and that record never changes afterwards. It's "Ready to go" just when it's at the depot, works, is wiped and isn't on a bench, and no change that marks its storage as not wiped leaves it so.
- **Holding back.** Only a repaired laptop is held back. That leaves it unfit to be sent, makes it the latest to arrive, and frees no part.
- **Loose parts.** A delivery's free, promised, fitted and written-off parts add up to the number delivered, and none is below zero. It's never edited or removed, and a write-off is never undone. Neither a delivery nor a write-off of free parts changes a repair. The proofs say exactly when a write-off, a report of a free drive or a take-out is accepted. A part that's taken out becomes one delivery of one, and stays missing from its laptop.
- **Shortages.** A part has a card just when the waiting laptops need more than are spare. The cards have the right numbers, laptops and order, and every waiting laptop is on one.
- **Records.** No check-in or correction gives a laptop a serial number that matches another's at the depot. Nothing in a history is changed or removed.

The server also checks the rules about saved data on every change, apart from the rule that only broken laptops give parts. Two are only checked in that way: that serial numbers and crates are saved in capitals, and that only an engineer sets someone else's name.

### Where the proofs stop
- They go by the records. That storage is only recorded as wiped when someone says so is only tested. A part that's taken out keeps the type and the wipe that were on record then, even if those were wrong. A laptop that's removed and checked in again is a new one, and may be repaired even if a part was taken out of it.
- "Accepted" means that the action itself doesn't refuse. The server's checks run after it, and it's only tested that they let every good change through.
- They end at what the server's functions save and return. Signing in, who has which role, the network and the page are only tested, and so is the copying of the plan, the statuses and each delivery's numbers into the lists and tickets.
- They trust Stet's store, including that it makes changes one at a time, and say nothing of a call that panics.
- They're about this release's changes. Data that another release saved is checked at start-up instead: for the four rules above, that parts which were given or taken out stay so, that each delivery adds up, and that each laptop's model is listed.
- Older data may have two laptops with one serial number, or a donor with no faults, which goes on giving parts. Until that donor's repairs are released or one is finished, it isn't proved that only broken laptops give parts.

## What's only tested
- Drawn days of 140 steps run on the server, and are compared with a slow model of the depot after each step. That covers the other statuses, the totals, the bench list, the tickets, the list of deliveries and which storage to wipe. It also covers which check-ins, corrections, wipes, holds, removals, deliveries, changes to a model and sendings back are accepted.
- Races are tested with drawn steps, which have to end as some order of them would in that model, and with fixed races for the last parts, unwiped storage, holds and take-outs. Several benches also race for the same repairs on the built server.
- It's tested that anyone can stop unwiped storage from the screens, wherever it comes from and however far the repair has got, and that whatever is wrong with a laptop that's ready to go can be recorded.
- Which serial numbers and types count as the same is only tested, and so is finding a laptop by the text that it was entered with.
- Every screen has tests, as do the words of the refusals and the histories, and the example above. They cover what check-in carries over, when a field looks wrong, what Enter does, screens that are out of date, lost replies, crashes and restarts.
- It's tested that visitors and people who have been disabled are refused, and that only engineers see email addresses. No table is private, since everyone at the depot may see all of the stock.
- Scripts open data that the last four releases saved.

These commands run the proofs, the tests, and a check of the largest depot. A few tests of the keyboard need Chromium.

    stet prove --thorough
    stet test --thorough --scripts
    stet build && slow/large_depot.py

The two drawn tests in src/check_in.tests fail under `stet test --browser`, the second only with enough runs, as under `--thorough`. The form's pause after a missed key seems to go by real time there. Both pass with the commands above.

## Limits
The app knows only what people record. It can't tell whether storage was really wiped, or a part really taken out or put back.

- **Scanning.** A second scan in "Take out" presses its button. At check-in, a scan that lands in Model can change the model, and one with a space in it can tick the box that has the focus.
- **Typing during a save.** At check-in, a serial number that's scanned with its Enter, or left for another field, before the last laptop has been saved has to be entered again. A notice says so.
- **Length.** Spaces and invisible characters count towards the 40 of a serial number or a crate, even if they'd be dropped. On a phone, a very long crate can run off a laptop's heading.
- **Unwiped drives.** Nothing lists an unwiped drive that a repair has replaced, or one in a laptop that an engineer has removed. Reporting one loose drive casts no doubt on the rest of its delivery. While a repair is replacing a laptop's storage, that laptop's own box is about the old drive, so unticking it doesn't stop the new one.
- **Wrong models.** A donor's model can't be corrected once a repair has one of its parts, even if that would still fit. A part that has been taken out keeps its type if its laptop's model is corrected.
- **Taking a part out.** That laptop is never repaired, even if no repair turns out to need it. But if it's removed and checked in again, the app forgets that it gave a part.
- **Shortages.** Getting just the parts that are short may not fix every waiting laptop. Once parts arrive the plan is made afresh, and may take one of those apart.
- **Ticks on Laptops** only last while their rows are on the page. Turning the page drops them, and a colleague's check-in can, so check the number before you send laptops back.
- **Invitations.** Disabling someone leaves open those that they sent, and People doesn't say who sent each. One that can't be delivered, as to an address with ñ in it, only shows in the server's log.
- **Size and speed.** The depot is meant for up to 10,000 laptops, though more aren't refused. The plan is made afresh for each request, in a time that grows with the square of the stock. A full depot's screens usually take 0.6 to 1 s, and took 1.8 s with 40,000 parts that had been taken out. With 10,000 unwiped laptops of one model that all wait for parts, they took nearly 3 s, and longer with several people at once.

## Reading the code
Start with src/state.stet, which has the data. src/rules.stet then leads from each numbered rule in NOTES.md to its check and its proof. src/planner.stet makes the plan, src/access.stet says who may do what, and src/routes.stet lists the files that the page can call. The page starts in site/src/app.stet, and share/ has what both sides use.

The page uses Stet's look, data tables, dialogs, toasts, menus, tooltips and combobox. The bench list takes only the data table's pagination, since its order is a rule and shouldn't be sorted away. For that reason the table of deliveries can't be sorted either. There are no tabs, since a laptop's ticket, parts and history are read together. There are no keyboard shortcuts, since a barcode scanner types as a keyboard does, and could set them off.

## Putting it online
Stet's pages are experimental, and `stet doc KNOWN.pages` lists their known bugs.

For a hosting service, run `stet release --verify --target x86_64-linux-gnu` and then `stet deploy docker`, which adds a Dockerfile and out/backup. Ship everything in out/, and give it these settings. `stet doc DEPLOY BACKUPS` has the rest. The toolchain that this was written with can't verify a release or run `stet deploy docker`, so those steps, and restoring from a backup, haven't been tried.
- HOST=0.0.0.0 serves other machines, and PORT is 8080 by default. HOSTS lists the names that people call it by, separated by commas, such as notes.example.com or a router's nas.lan or nas.fritz.box. The server refuses any other, apart from an address or a local name such as localhost.
- STET_BEHIND_PROXY=https says that a proxy in front of it handles TLS. With no proxy, as on a local network, set it to `none`. Passwords and cookies then travel unencrypted.
- DATA is the folder that it saves in, which has to be on a disk that lasts. After the first start, set DATA_THERE=1, so that it won't start empty if that disk is missing. Back it up with `out/backup --from FOLDER --to NEW_FOLDER`, and never with cp.
- ADMIN_EMAIL and ADMIN_PASSWORD add an admin. Nobody can sign in until there has been one. Use an address that's yours, since its mail can reset the password. If no admin can sign in, a new address adds another.
- Once this release has saved a delivery or any repair, even one with no loose part, a release from before "Loose parts" won't start on the data, so going back to one takes a backup. Once a part has been taken out, the same goes for any release from before "Take out", and once a repair's storage has been reported as not wiped, for any from before its ticket warned of that.
- SMTP is the mail relay's HOST:PORT, and SMTP_LOGIN is user:password@HOST if it needs a login. MAIL_FROM is the sender's address, and SITE_URL is where a mail's links lead.
