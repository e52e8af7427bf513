// What the page says when saving has gone wrong.

// This stays above any dialog, where a screen reader can still hear it.
pub view NotSaved() {
  <div class="warning-holder">
    <p class="not-saved" role="alert" popover="manual" on.mount={Window.show_above_modals(element)}>
      <span>
        <strong>"Not saved."</strong>
        " Moves made since the last save will go when this tab is closed or reloaded."
      </span>
    </p>
  </div>
}
