// The machine that's picked in this tab. The screens read it from their address, so it lasts
// through a reload and goes with a copied link.
import router

// It's none for the whole shop.
var machine_id = router.query("machine")

// It's empty for the whole shop.
pub fn picked_id() -> Text { @machine_id else "" }

pub fn pick(id: Str) {
  @machine_id = if id.is_empty() { none } else { some(Text(id)) }
}

// Returns the address with the picked machine in it, in place of any that it had.
pub fn link(to: Href) -> Href { with_machine(to) else panic("the page only links to itself") }

// Back may lead to an address from before the choice was made.
task keep_in_address {
  restart on router.url, @machine_id

  if router.query("machine") != @machine_id and with_machine(router.url) is some(address) {
    router.replace(address)
  }
}

fn with_machine(address: Str) -> Href? {
  (path, query) = address.cut('#').0.cut('?')
  var pairs = (query else "").split('&').list().map(pair => Text(pair))
  pairs.retain(pair => not pair.is_empty() and pair.cut('=').0 != "machine")
  if @machine_id is some(id) {
    encoded: Href = "/?machine={id}"
    pairs.push(encoded.replace("/?", ""))
  }

  Href.on_this_site(if pairs.is_empty() { Text(path) } else { "{path}?{pairs.join("&")}" })
}
