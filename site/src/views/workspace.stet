// The statements beside their table, or in a narrow window, one or the other.
import extra/panes { Pane, Panes }
import widgets/tabs

import ../focus { Side }
import ./result { Result }
import ./statements { Statements }

const wide = "(width >= 64rem)"

const layout = [
  Pane { label: "Statements", size: 440, least: 300 },
  Pane { label: "Transactions", least: 560 },
]

pub view Workspace() {
  var is_wide = Window.matches_media(wide)

  task follow_width {
    loop {
      await Window.wait_for(["resize"])
      @is_wide = Window.matches_media(wide)
    }
  }

  <main class="workspace">
    if @is_wide {
      <Panes panes={layout}>
        view pane(index) {
          if index == 0 { <Statements/> } else { <Result/> }
        }
      </Panes>
    } else {
      <tabs.Tabs
        id="sides"
        class="sides"
        aria-label="Show"
        items={Side.all}
        selected={focus.side}
        on.select={focus.show_side(value)}
      >
        view label(side) {
          if side == :table { "Transactions" } else { "Statements" }
        }
      </tabs.Tabs>
      // Both stay drawn, so that the table is where it was left after a look at one of its lines.
      <tabs.Panel id="sides" class="stacked">
        <div class.away={focus.side != :table}><Result/></div>
        <div class.away={focus.side != :statements}><Statements/></div>
      </tabs.Panel>
    }
  </main>
}
