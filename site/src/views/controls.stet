import icons { Icon }

pub view IconButton(icon: icons.Drawing, label: Str, ...button) {
  <button class="ghost icon" aria-label={label} data-tip={label} ...><Icon name={icon}/></button>
}

// `reading` is the value in words, with its unit.
pub view Slider(label: Str, reading: Str, amount: Int, least: Int, most: Int, on.slide: Int) {
  <label class="slider">
    <span>{label}</span>
    <b>{reading}</b>
    <input
      type="range"
      aria-label={label}
      aria-valuetext={reading}
      min={least}
      max={most}
      value={amount}
      on.input={on.slide(value)}
    />
  </label>
}
