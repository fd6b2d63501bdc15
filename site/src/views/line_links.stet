// Buttons such as B12, which show that line in its statement.
import ../focus
import ../ledger/row { Place }
import ../report/wording

const max_links = 8

pub view LineLinks(places: [Place]) {
  // One line may have several checks, or several daily balances.
  live lines = Set.of(places.map(it => it.whole_line())).keys()

  <span class="line-links">
    for at, place in @lines.first_items(max_links) key at {
      <button
        class="plain line-link"
        aria-label="Show line {wording.line(place)}"
        on.click={focus.show_line(place)}
      >
        {wording.line(place)}
      </button>
    }
    if @lines.size > max_links { <small>"and {@lines.size - max_links} more"</small> }
  </span>
}
