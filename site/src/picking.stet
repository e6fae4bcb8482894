// The machine that's picked in this tab. The screens read it from their address, so it lasts
// through a reload and goes with a copied link.
import router

var machine_id = router.query("machine")

// It's none for the whole shop. An address that ends in a bare "machine=" names no machine either.
pub fn picked_id() -> Text? {
  if @machine_id == "" { none } else { @machine_id }
}

pub fn pick(id: Text?) { @machine_id = id }

// Returns the address with the picked machine in it, in place of any that it had.
pub fn link(to: Href) -> Href { with_machine(to) else panic("the page only links to itself") }

// Back may lead to an address from before the choice was made.
task keep_in_address {
  restart on router.url, @machine_id

  if router.query("machine") != @machine_id and with_machine(router.url) is some(address) {
    router.replace(address)
  }
}

fn with_machine(address: Str) -> Href? {
  (path, query) = address.cut('#').0.cut('?')
  var pairs = (query else "").split('&').list().map(pair => Text(pair))
  pairs.retain(pair => not pair.is_empty() and pair.cut('=').0 != "machine")
  if @machine_id is some(id) { pairs.push("machine={id.percent_encode()}") }
  Href.on_this_site(if pairs.is_empty() { Text(path) } else { "{path}?{pairs.join("&")}" })
}
