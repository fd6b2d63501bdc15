// Buttons such as B12, which show that line in its statement.
import ../focus
import ../ledger/row { Place }
import ../report/wording

const max_links = 8

pub view LineLinks(places: [Place]) {
  <span class="line-links">
    for at, place in places.first_items(max_links) key at {
      <button
        class="plain line-link"
        aria-label="Show line {wording.line(place)}"
        on.click={focus.show_line(place)}
      >
        {wording.line(place)}
      </button>
    }
    if places.size > max_links { <small>"and {places.size - max_links} more"</small> }
  </span>
}
