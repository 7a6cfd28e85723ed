// The colours to draw in. They're few and strong, since the overlay hides most of the light.
import json { Json }

pub table Ink | label: Str    | color: Literal {
  black       | "Black"       | "#17141f"
  indigo      | "Indigo"      | "#26348c"
  sky         | "Sky blue"    | "#4fb4e6"
  green       | "Green"       | "#0c8a4d"
  yellow      | "Yellow"      | "#ffc61a"
  orange      | "Orange"      | "#f57c14"
  red         | "Red"         | "#d92b21"
  brown       | "Brown"       | "#6e3b1c"
  paper       | "Paper white" | "#ffffff"
}

pub Ink is Json
