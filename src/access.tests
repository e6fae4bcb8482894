import calls { Seen }
import server/access_test { Customer }
import server/request_search
import server/scenarios { Reply, TestClient, anonymous, checkpoint }
import server/two_worlds
import ../share/axes { Setting }
import ./account { joined, mailed_code, signed_in }
import ./board { GridName }
import ./machine_setup { MachineSetup }
import ./main { play }
import ./people { invited }
import ./setup { Setup }
import ./shop { end_mill, knee_mill }
import ./ratings
import ./reset

// This fails if a user can see or change what's another's, or use what's only for foremen. It finds
// each export by itself. What the whole shop is meant to share is listed here.
test "each route keeps users apart" with scenarios {
  set_time_limit(5m)
  access_test.run(play, set_up_users, [
    :shared("/_calls/account/join"),
    :shared("/_calls/reset/*"),
    :shared("/_calls/grids/*"),
    :shared("/_calls/logbook/page"),
    :shared("/_calls/machines/list"),
    :shared("/_calls/ratings/add"),
    :shared("/_calls/ratings/at_square"),
    :shared("/_calls/ratings/without_square"),
  ])
}

// The test above lets a `:shared` route send anything. This one plays a scene twice, changing only
// a secret, and fails if any route then sends an outsider something different.
test "only a foreman can tell what a machinist's email address is" with scenarios {
  set_time_limit(5m)
  two_worlds.run(play, worlds => {
    (admin, (bo, _)) = (signed_in("admin"), invited("bo"))
    _ = worlds.secretly_either(
      owner: admin,
      outsiders: [copy bo, anonymous()],
      () => admin.post_call(Server.people.invite("Ann", "ann@example.com", :machinist)),
      () => admin.post_call(Server.people.invite("Ann", "amy@example.com", :machinist)),
    )
    for outsider in [bo, anonymous()] { _ = outsider.post_call(Server.setup.add(end_mill)) }
  })
}

// The outsiders try every word in the scene, including Ann's password, so they could sign in as
// her. The test above covers that route.
test "a rating doesn't give away its author's email address" with scenarios {
  set_time_limit(5m)
  two_worlds.run(
    play,
    worlds => {
      (admin, (bo, _)) = (signed_in("admin"), invited("bo"))
      grid = GridName {
        id: admin.send(Server.setup.add(end_mill)),
        tool: "End mill",
        metal: "Brass",
      }

      _ = worlds.secretly_either(
        owner: admin,
        outsiders: [copy bo, anonymous()],
        () => ann_joins_and_rates(admin, grid, "ann"),
        () => ann_joins_and_rates(admin, grid, "amy"),
      )
      expect bo.send(Server.ratings.at_square(grid.id, Setting { speed: 2000, feed: 10 })).size == 1
      for outsider in [bo, anonymous()] { _ = outsider.post_call(Server.setup.add(end_mill)) }
    },
    except: ["POST /_calls/account/sign_in"],
  )
}

fn ann_joins_and_rates(admin: TestClient, grid: GridName, mailbox: Str) -> Reply {
  since = checkpoint()
  admin.send(Server.people.invite("Ann", "{mailbox}@example.com", :machinist))
  anonymous().send(Server.reset.set_password(mailed_code(mailbox, since), "a-password"))
  rating = Server.ratings.add(Seen.of(grid), Setting { speed: 2000, feed: 10 }, :rough, "Chatter")
  signed_in(mailbox).post_call(rating)
}

// This fails if any request panics, or gets as far as breaking one of the store's rules.
test "no request breaks a rule" (seed: request_search.Seed) with scenarios {
  set_time_limit(10m)
  request_search.run(play, seed, set_up_users)
}

// What a lower role may use comes after `except`, so that a route that's added later is refused
// too.
const only_for_admins = """
  /_calls/people/* except /_calls/people/list /_calls/people/invite /_calls/people/withdraw
  /_calls/people/set_disabled
  """

// `:shared` would let a visitor in too, so they're refused here.
const not_for_visitors = """
  /_calls/* except /_calls/account/join /_calls/account/sign_in /_calls/reset/send_link
  /_calls/reset/set_password /_calls/session /_calls/sign_out
  """

// This is called for each of two users, on one server. If the test can't make an export work, it
// prints a line to add here, and a release waits for that.
fn set_up_users(name: Str) -> Customer {
  (user, signed_out, admin) = (joined(name), joined("old-{name}"), signed_in("admin"))
  expect signed_out.post("/_calls/sign_out", "").status() == 204
  ((clerk, _), (leaver, leaver_id)) =
    (invited("clerk-{name}", :foreman), invited("left-{name}", :foreman))
  tool = "{name}'s end mill"
  id = clerk.send(Server.setup.add(Setup { ..end_mill, tool }))
  (grid, setting) = (GridName { id, tool, metal: "Brass" }, Setting { speed: 2000, feed: 10 })
  mill = MachineSetup { ..knee_mill, name: "{name}'s mill" }
  mistake = clerk.send(Server.machine_setup.saved(clerk.send(Server.machine_setup.add(mill))))
  clerk.send(Server.machine_setup.delete(Seen.of(mistake.machine)))
  mill_id = clerk.send(Server.machine_setup.add(mill))
  _ = user.send(Server.ratings.add(Seen.of(grid), setting, :clean, "{name}'s note", mill_id))
  _ = user.send(Server.ratings.at_square(id, setting))
  Customer {
    people: [user],
    staff: [copy admin, copy clerk],  // They may see every user's data.
    staff_only: ["/_calls/machine_setup/*", "/_calls/people/*", "/_calls/setup/*"],
    refused: [
      (signed_out, "/_calls/account/my_name"),
      (clerk, only_for_admins),
      (anonymous(), not_for_visitors),
    ],
    leavers: [(leaver, admin.new_call(Server.people.set_disabled(leaver_id, true)))],
  }
}
