import ../rules/project { Figure }

// One frame's drawing, for use inside an <svg>.
pub view Figures(figures: [Figure], ...g) {
  <g ...>
    for figure in figures {
      <path d={figure.outline.path()} fill={figure.ink.color}/>
    }
  </g>
}
