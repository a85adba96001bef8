// The most customers that the service manager will let a minimum strand.
import calls { Edit }
import server/backend { Tx }
import ../share/platforms { Platform }
import ./access
import ./state { Customers, State }

// The limit is none until it's first set, and can't be taken away after that.
export mutation set(
  edit db: State,
  edit tx: Tx,
  platform: Platform,
  limit: Edit<Customers?>,
) -> Customers? {
  claim if succeeds {
    db.limits.row(platform.name) == limit.over((old db).limit_of(platform))
  }

  access.permit(tx, :set_limit)
  saved = db.limit_of(platform)
  typed = limit.over(saved) else fail calls.invalid("Enter a number of customers.", field: "limit")
  if saved != typed {
    db.limits.put(platform.name, typed)
    db.record(edit tx, platform, :set_limit(saved, typed))
  }

  typed
}
