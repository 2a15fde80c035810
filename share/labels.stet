// What an owner says about a container, so that someone at the fridge can find it.

pub type Food = Text
  where not it.is_blank() and it.char_count() <= 40, "Say what's in it, in up to 40 characters."

pub type Note = Text where it.char_count() <= 120, "Keep the note to 120 characters."

pub table Shape | title: Str {
  tub           | "Tub"
  jar           | "Jar"
  bottle        | "Bottle"
  carton        | "Carton"
  cup           | "Cup"
  bag           | "Bag"
}

pub table Color | title: Str | paint: Literal {
  blue          | "Blue"     | "#3f8fd6"
  green         | "Green"    | "#4caf6d"
  yellow        | "Yellow"   | "#f2c53d"
  orange        | "Orange"   | "#f08a3c"
  red           | "Red"      | "#e2544b"
  purple        | "Purple"   | "#9569cf"
  brown         | "Brown"    | "#b98a5b"
  black         | "Black"    | "#39414b"
  white         | "White"    | "#ffffff"
}

pub table Shelf | title: Str {
  top           | "Top shelf"
  middle        | "Middle shelf"
  bottom        | "Bottom shelf"
  drawer        | "Drawer"
  door          | "Door"
}

pub data Label {
  food: Food,
  shape: Shape = :tub,
  color: Color = :blue,
  shelf: Shelf = :middle,
  note: Note = "",
}

// Gives words such as "Blue tub".
pub fn Label.looks(self) -> Text { "{@color.title} {@shape.name}" }
