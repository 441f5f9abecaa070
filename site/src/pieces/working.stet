// Stands for figures that are still being worked out.
pub view Working(what: Str) {
  <p class="alert working" role="status"><WorkingWords what={what}/></p>
}

// The same, for a screen that has a line of its own to put it on.
pub view WorkingWords(what: Str) {
  <span class="spinner"></span>
  "Working out the {what}…"
}
