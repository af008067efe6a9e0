// What's shown of a repair once it has been claimed.
import server/backend { User }
import ../share/condition { Problem }
import ../share/events { Drive }
import ../share/parts { Sources }
import ../share/places { Move, Tag }
import ./access
import ./account
import ./rules/repair_rules
import ./state { Repair, State }
import ./tags { moves_of, tag_of }

// All that a decision about a repair depends on.
pub data Claim { laptop_id: Int, claimed_at: Moment, sources: Sources, reports: Int = 0 }

// Storage that this repair had, until `who` reported that it isn't wiped.
pub data UnwipedReport { key id: Text, who: Text, drive: Drive }

pub data Ticket {
  claimed: Claim,
  laptop: Tag,
  moves: List<Move>,
  needs_wiping: Bool,
  unwiped: List<UnwipedReport>,
  technician: Text,
  is_mine: Bool,
  may_change: Bool,
  may_report: List<Problem>,
  finished_at: Moment?,
}

pub fn claim_of(id: Int, repair: Repair) -> Claim {
  Claim {
    laptop_id: id,
    claimed_at: repair.claimed_at,
    sources: repair.sources,
    reports: repair.reports,
  }
}

export query for_laptop(user: User, db: State, id: Int) -> Ticket? {
  ticket_of(db, user, id, try db.repairs.get(id))
}

// The repairs that aren't finished, with the oldest first.
export query open(user: User, db: State) -> List<Ticket> {
  db.repairs.all_by(it => it.open).map(row => ticket_of(db, user, row.key(), row.value()))
}

fn ticket_of(db: State, user: User, id: Int, repair: Repair) -> Ticket {
  Ticket {
    claimed: claim_of(id, repair),
    laptop: tag_of(db, id),
    moves: moves_of(db, repair.sources),
    needs_wiping: not repair_rules.keeps_only_wiped_storage(db, id, repair),
    unwiped: reported_since_claim(db, id),
    technician: account.name_of(db, repair.technician_id),
    is_mine: repair.technician_id == user.id,
    may_change: access.may_change(repair, user.id, user.role),
    may_report: Problem.all.filter(it => access.may_report(repair, it, user.id, user.role)),
    finished_at: repair.finished_at,
  }
}

// The newest comes first.
fn reported_since_claim(db: State, id: Int) -> List<UnwipedReport> {
  var found = List<UnwipedReport>()
  for row in db.history.all().under(id).reversed() {
    entry = row.value()
    if entry.event is :claimed { break }
    if entry.event is :reported_unwiped(drive) {
      found.push(UnwipedReport { id: row.key().1, who: account.name_of(db, entry.user_id), drive })
    }
  }

  found
}
