# Notes

## Open questions
- **Is a laptop's own storage "reused" when that laptop is repaired?** We take it that it is, since the laptop may go to another child. Its repair is proposed and can be claimed, but it can't be finished, and the laptop can't be sent back, until the storage has been wiped.
- **What does "most broken" mean?** A laptop that's beyond repair comes first. Then comes the one with the most parts that are faulty, missing or already promised. In a tie, one that already gives parts comes before one that could still be saved, and then the latest to arrive.
- **May a laptop give parts to one that has more faults than it does?** It may, if it can't be repaired from today's stock and nothing more broken has the part. A depot that expects more crates might rather have it wait.
- **Should the app be in Spanish?** The depot is in Uruguay, but the brief is in English, and so is the app.

## Rules that must always hold
1. No part is promised twice, even when two technicians claim repairs at once.
2. A laptop that gives parts is never itself repaired, and one that's repaired gives no parts.
3. A repair is proposed, or claimed, only if every fault can be fixed, each with a working part that fits.
4. Storage that hasn't been wiped is never reused. It isn't promised to another laptop, and no laptop is finished or sent back with it inside.
5. The laptops with the fewest faults are proposed first, and each part comes from the most broken laptop that has one to give.
6. A repair has one technician. Only they, or an engineer, can change it, and nobody can once it's finished.

| Who | May see | May do |
|-|-|-|
| A visitor | The sign-in form | Nothing. People join by invitation |
| A technician | Every model, laptop and repair, and their colleagues' names | Check laptops in, correct their records, record a wipe, claim repairs, finish or release their own, and send laptops back |
| An engineer | Also everyone's email address | Also list models and what they share, finish or release anyone's repair, remove a laptop, and invite or disable technicians |
| An admin | The same | Also give roles, and disable anyone else |

## Other rules
