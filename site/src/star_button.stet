import icons { Icon }
import ../../src/stars

// It shows the value that's being saved until the server replies. If that refuses, it goes back.
pub view StarButton(id: Text, title: Str, is_starred: Bool) {
  live is_on = Server.stars.set.pending_for(id)?.is_starred else is_starred

  <button
    class="ghost icon star"
    aria-label="Star {title}"
    aria-pressed={@is_on}
    on.click={Server.stars.set(id, not @is_on)}
  >
    <Icon name={icons.star}/>
  </button>
}
