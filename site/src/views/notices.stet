// What the Sheets screen tells the manager about her last change there.
import ../desk
import ../rules/changes { Change }
import ../rules/phrases

data Notice { text: Text, is_alarming: Bool }

var told = List<Notice>()

pub fn clear() { @told.clear() }

pub fn tell(text: Str, is_alarming: Bool = false) { @told.push(Notice { text, is_alarming }) }

// Changes what food is on the line, and names each dish that gets a new warning.
pub fn make_and_warn(change: Change) {
  before = copy desk.check
  desk.make(change)
  for warning in phrases.new_warnings(before, desk.check) { tell(warning, is_alarming: true) }
}

pub view Notices() {
  if not @told.is_empty() {
    <div
      class="prompt"
      role="status"
      data-status={if @told.any(it => it.is_alarming) { "wrong" } else { "printed" }}
    >
      <ul class="notices">
        for at, notice in @told key at { <li>{notice.text}</li> }
      </ul>
      <button class="small" on.click={clear()}>"Dismiss"</button>
    </div>
  }
}
