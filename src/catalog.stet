// The scores, as each member may see them.
import server/backend { User }
import ../share/money { Cents }
import ./rows { ScoreDetails }
import ./state { Listing, State }

pub data Entry { key id: Text, details: ScoreDetails, cost: Cents, company_count: Int }

fn Entry.new(id: Str, listing: Listing) -> Entry {
  Entry { id, details: listing.details, cost: listing.cost, company_count: listing.company_count }
}

export query list(user: User, db: State) -> List<Entry> {
  db.listings(db.viewer(user)).map((id, listing) => Entry(id, listing))
}
