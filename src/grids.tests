import test_tabs { open_tab }
import server/scenarios { anonymous }
import ./account { joined }
import ./main { play }

test "a new shop has no grids, and signing out clears every tab" with scenarios, test_tabs {
  play(() => {
    ann = joined("ann")
    tab = ann.open_tab("/")
    expect tab.is_visible("No grids yet")
    ann.open_tab("/account").click("Sign out")
    expect tab.is_visible("Sign in") and not tab.is_visible("No grids yet")
    expect anonymous().send(Server.grids.list()) fails e and e.kind is :signed_out
  })
}
