// The strip above the picture, which says what's going on and what to do about it.

pub view Narrator(says: Str, children: view()) {
  <div class="narrator">
    <p role="status">{says}</p>
    <div class="row">children()</div>
  </div>
}
