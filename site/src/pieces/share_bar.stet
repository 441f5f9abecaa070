// A bar for what's used, with stripes for what's left over. `full` would fill its whole width.
pub view ShareBar(used: Int, surplus: Int, full: Int) {
  scale = 100.0 / F64(max(1, full))

  <span class="share" aria-hidden="true">
    <span class="share-used" style.width="{(F64(used) * scale).round_to(1)}%"></span>
    <span class="share-surplus" style.width="{(F64(surplus) * scale).round_to(1)}%"></span>
  </span>
}
