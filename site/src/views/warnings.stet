// What the page says when saving has gone wrong.
import ../saving

// This stays above any dialog, where a screen reader can still hear it.
pub view NotSaved() {
  <div class="warning-holder">
    <p class="not-saved" role="alert" popover="manual" on.mount={Window.show_above_modals(element)}>
      <span>
        <strong>"Not saved."</strong>
        " Moves made since the last save will go when this tab is closed or reloaded."
      </span>
    </p>
  </div>
}

pub view UnreadSave() {
  <div id="unread-save" on.mount={Window.scroll_into_view("unread-save")}>
    <p role="alert">"Your earlier paintings couldn't be read."</p>
    <button on.click={saving.dismiss_unread_save()}>"Dismiss"</button>
  </div>
}
