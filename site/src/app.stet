// Compares a dining hall's posted allergen cards with what its kitchen really cooked.
import icons { Icon }
import site
import widgets/shortcuts
import widgets/tabs
import widgets/toasts
import widgets/tooltips
import ./desk
import ./focus { Screen }
import ./views/line { Line }
import ./views/print { Paper, Print }
import ./views/sheets { Sheets }
import ./views/trace { Trace }

// The built site works in any folder.
const config = site.Config { base: "./" }

type Command = undo | redo

const commands = [
  shortcuts.Command { id: Command.undo, label: "Undo", keys: "mod+z" },
  shortcuts.Command { id: Command.redo, label: "Redo", keys: "mod+shift+z" },
]

task start_at_the_top {
  restart on focus.screen, focus.followed

  Window.scroll_into_view("bar")
}

view Page() {
  var listener = shortcuts.Listener()

  <div
    on.keydown={match @listener.press(event, commands) else return {
      :undo => desk.undo_change()
      :redo => desk.redo_change()
    }}
  >
    <div class="screen">
      <Bar/>
      <main>
        if desk.is_unreadable {
          <p class="alert danger" role="alert">
            "The work that was saved in this browser couldn't be read, so this is the sample."
          </p>
        }
        <tabs.Panel id="screens">
          match focus.screen {
            :line => <Line/>
            :trace => <Trace/>
            :sheets => <Sheets/>
            :print => <Print/>
          }
        </tabs.Panel>
      </main>
      <toasts.ToastList/>
      <tooltips.Tooltips/>
    </div>
    <Paper/>
  </div>
}

view Bar() {
  live waiting = desk.check.to_print().size

  <header id="bar" class="bar">
    <p class="name">
      <Icon name={icons.utensils_crossed}/>
      "Menu Cards "
      <em class="wide-only">"against the kitchen"</em>
    </p>
    <tabs.Tabs
      id="screens"
      class="screens"
      aria-label="Screens"
      items={Screen.all}
      selected={focus.screen}
      on.select={focus.show(value)}
    >
      view label(screen) {
        {screen.label}
        if screen == :print and @waiting > 0 { " " <span class="count">{@waiting}</span> }
      }
    </tabs.Tabs>
    <div class="history">
      if desk.today.is_sample {
        <button class="ghost small sample" on.click={focus.show(:sheets)}>
          <span class="badge warning">"Sample lunch"</span> <span class="wide-only">
            " Load your own"
          </span>
        </button>
      }
      <button
        class="ghost icon"
        aria-label="Undo"
        data-tip="Undo"
        disabled={not desk.can_undo}
        on.click={desk.undo_change()}
      >
        <Icon name={icons.undo_2}/>
      </button>
      <button
        class="ghost icon"
        aria-label="Redo"
        data-tip="Redo"
        disabled={not desk.can_redo}
        on.click={desk.redo_change()}
      >
        <Icon name={icons.redo_2}/>
      </button>
    </div>
  </header>
}
