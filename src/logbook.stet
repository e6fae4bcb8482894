// Every rating in the shop, newest first.
import fields
import text_search
import extra/data_table { Query, ServerPage }
import server/backend { User }
import ./access
import ./account
import ./board { GridName }
import ./ratings { ShownRating }
import ./state { Rating, State }
import ./machines

pub data Entry { rating: ShownRating, grid: GridName }

pub Entry is fields.Fields

// The query's filters are "verdict", and "mine" for the caller's own ratings.
export query page(user: User, db: State, query: Query) -> ServerPage<Entry> {
  (words, verdicts) = (query.search_words(), query.filter_values("verdict"))
  only_mine = not query.filter_value("mine").is_empty()

  var found = db.ratings.all().reversed().to_list()
  found.retain(((_, rating)) => {
    (verdicts.is_empty() or verdicts.has(rating.verdict.name))
      and (not only_mine or rating.author_id == user.id)
      and mentions(db, rating, words)
  })

  paged = query.page_of(found)
  rows = paged.rows.map(((id, rating)) => Entry {
    rating: ratings.shown(db, user, id, rating),
    grid: board.name_of(rating.grid_id, access.grid(db, rating.grid_id)),
  })

  ServerPage { rows, total: paged.total, query: paged.query }
}

fn mentions(db: State, rating: Rating, words: [Text]) -> Bool {
  if words.is_empty() { return true }
  grid = access.grid(db, rating.grid_id)
  (author, machine) = (account.name_of(db, rating.author_id), machines.named_by(db, rating) else "")
  text = "{grid.tool} {grid.metal} {author} {machine} {rating.note}"
  words.all(word => text_search.contains(text, word))
}
