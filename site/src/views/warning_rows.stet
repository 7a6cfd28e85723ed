// What the two lists of warnings have in common.

pub view WarningRows(children: view()) {
  <ul>children()</ul>
}

// The children are its buttons, one for each frame that there's a warning on.
pub view WarningRow(name: Str, sign: view(), children: view()) {
  <li>
    <b>sign() {name}</b>
    <div class="chips">children()</div>
  </li>
}
