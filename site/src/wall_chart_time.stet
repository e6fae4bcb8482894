// Paper doesn't follow new ratings, so the wall chart says how old its advice is.
import locale
import notices
import tab
import ../../src/grids
import ../../src/grids { DatedListing, Listing }

const time_between_tries = 3s

// `listing` may be left over from an earlier screen, so the device's clock says nothing about it.
// It only gets a time once the server has sent the same listing with one.
pub view WallChartTime(listing: Listing, machine_id: Text?) {
  var dated: DatedListing? = none
  live as_of = if @dated?.listing == listing { @dated?.as_of } else { none }
  live is_page_behind = notices.all.any(notice => notice.kind is :out_of_date)

  // Only the server's answer ends a doubt, since the page's notice can be dismissed.
  var is_in_doubt = false

  task ask_server {
    restart on listing, @is_page_behind, tab.online

    if @is_page_behind or not tab.online { @is_in_doubt = true }
    if @is_page_behind { return }
    loop {
      answer: DatedListing? = await Server.grids.dated_list(machine_id) catch _ { none }
      @is_in_doubt = answer?.listing != listing
      if not @is_in_doubt {
        @dated = answer
        return
      }

      await sleep(time_between_tries)
    }
  }

  <p>
    "Recommended settings"
    if @as_of is some(as_of) { " as of {locale.date_time(as_of)}" }
    ". A new rating can change them."
  </p>

  // While the first answer is on its way, a warning would only flicker on the screen. A sheet
  // that's printed just then still needs one.
  if @is_in_doubt or @as_of is none {
    <p class="alert warning" class.print-only={not @is_in_doubt} role="status">
      "This chart may be out of date, because it couldn't be checked against the latest ratings."
    </p>
  }
}
