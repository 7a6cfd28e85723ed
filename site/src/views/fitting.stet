import ../rules/geometry { Vec }

// White paper of the given shape. It's as wide as its column, unless it's taller than 4 by 3 and
// would then run out of the window.
pub view Fitted(size: Vec, children: view()) {
  <div class="paper" class.tall={4.0 * size.y > 3.0 * size.x} style.--aspect={size.x / size.y}>
    children()
  </div>
}
