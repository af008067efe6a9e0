// The bench list, which has the repairs that can be claimed, in the order to do them.
import extra/data_table { Query }
import server/backend { User }
import ../share/places { Move, Tag }
import ./planner
import ./search { Search }
import ./state { State }
import ./stock
import ./tags { moves_of, tag_of }

// `place` is its position in the whole list, counting from 1.
pub data Offer { place: Int, laptop: Tag, moves: List<Move> }

pub data Totals { proposed: Int, on_benches: Int, waiting: Int, repaired: Int }

// `offers` is one page of those that match the search.
pub data BenchList { totals: Totals, offers: List<Offer>, page_count: Int }

const page_size = 20

export query list(_: User, db: State, search: Text, page: Int) -> BenchList {
  plan = stock.planned(db)
  asked = Query { search, page, page_size }
  wanted = Search(search)
  var found = List<Offer>()
  for index, proposal in plan.proposals {
    laptop = tag_of(db, proposal.laptop_id)
    if wanted.finds(laptop.serial, laptop.model, laptop.crate) {
      found.push(Offer { place: index + 1, laptop, moves: moves_of(db, proposal.sources) })
    }
  }

  BenchList {
    totals: totals_of(db, plan),
    offers: asked.page_of(found).rows,
    page_count: found.size.ceil_div(page_size),
  }
}

fn totals_of(db: State, plan: planner.Plan) -> Totals {
  on_benches = db.repairs.all_by(it => it.open).count()
  Totals {
    proposed: plan.proposals.size,
    on_benches,
    waiting: plan.left.count((_, machine) => machine.awaits_repair()),
    repaired: db.repairs.size() - on_benches + db.holds.size(),
  }
}
