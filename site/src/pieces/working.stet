// Stands for figures that are still being worked out.
pub view Working(what: Str) {
  <p class="alert working" role="status"><span class="spinner"></span>"Working out the {what}…"</p>
}
