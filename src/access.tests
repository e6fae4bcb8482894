import calls { Seen }
import server/access_test { Customer }
import server/request_search
import server/scenarios { anonymous }
import server/two_worlds
import ../share/axes { Setting }
import ./account { joined, signed_in }
import ./board { GridName }
import ./main { play }
import ./people { invited }
import ./setup { Setup }
import ./shop { end_mill }
import ./ratings

// This fails if a user can see or change what's another's, or use what's only for foremen. It finds
// each export by itself. What the whole shop is meant to share is listed here.
test "each route keeps users apart" with scenarios {
  set_time_limit(5m)
  access_test.run(play, set_up_users, [
    :shared("/_calls/account/join"),
    :shared("/_calls/reset/*"),
    :shared("/_calls/grids/*"),
    :shared("/_calls/logbook/page"),
    :shared("/_calls/ratings/add"),
    :shared("/_calls/ratings/at_square"),
  ])
}

// The test above lets a `:shared` route send anything. This one plays a scene twice, changing only
// a secret, and fails if any route then sends an outsider something different.
test "only a foreman can tell what a machinist's email address is" with scenarios {
  set_time_limit(5m)
  two_worlds.run(play, worlds => {
    (admin, (bo, _)) = (signed_in("admin"), invited("bo"))
    _ = worlds.secretly_either(
      owner: admin,
      outsiders: [copy bo, anonymous()],
      () => admin.post_call(Server.people.invite("Ann", "ann@example.com", :machinist)),
      () => admin.post_call(Server.people.invite("Ann", "amy@example.com", :machinist)),
    )
    for outsider in [bo, anonymous()] { _ = outsider.post_call(Server.setup.add(end_mill)) }
  })
}

// This fails if any request panics, or gets as far as breaking one of the store's rules.
test "no request breaks a rule" (seed: request_search.Seed) with scenarios {
  set_time_limit(10m)
  request_search.run(play, seed, set_up_users)
}

// List what a lower role may use after `except`, so that a route that's added later is refused too.
const only_for_admins = """
  /_calls/people/* except /_calls/people/list /_calls/people/invite /_calls/people/withdraw
  /_calls/people/set_disabled
  """

// This is called for each of two users, on one server. If the test can't make an export work, it
// prints a line to add here, and a release waits for that.
fn set_up_users(name: Str) -> Customer {
  (user, signed_out, admin) = (joined(name), joined("old-{name}"), signed_in("admin"))
  expect signed_out.post("/_calls/sign_out", "").status() == 204
  ((clerk, _), (leaver, leaver_id)) =
    (invited("clerk-{name}", :foreman), invited("left-{name}", :foreman))
  tool = "{name}'s end mill"
  id = clerk.send(Server.setup.add(Setup { ..end_mill, tool }))
  (grid, setting) = (GridName { id, tool, metal: "Brass" }, Setting { speed: 2000, feed: 10 })
  _ = user.send(Server.ratings.add(Seen.of(grid), setting, :clean, "{name}'s note"))
  _ = user.send(Server.ratings.at_square(id, setting))
  Customer {
    people: [user],
    staff: [copy admin, copy clerk],  // They may see every user's data.
    staff_only: ["/_calls/people/*", "/_calls/setup/*"],
    refused: [(signed_out, "/_calls/account/my_name"), (clerk, only_for_admins)],
    leavers: [(leaver, admin.new_call(Server.people.set_disabled(leaver_id, true)))],
  }
}
