fn sheet_for(width_mm: Int, height_mm: Int) -> Text {
  Layout.of(Page { width_mm, height_mm }).paper.label
}

test sheet_for {
  160, 120 => "A4 on its side"
  212, 125 => "A4 on its side"
  213, 125 => "A3 on its side"
  212, 126 => "A3 on its side"
  210, 210 => "A3 on its side"
  300, 212 => "A3 on its side"
  210, 297 => "A3 upright"
  212, 213 => "A3 upright"
  213, 213 => "A2 on its side"
  250, 250 => "A2 on its side"
  300, 300 => "A2 on its side"
}

expect Layout.of(Page { width_mm: 200, height_mm: 200 })
  == Layout { paper: :a3_sideways, left_margin: 1100, top_margin: 430 }
