// The pieces of printout that several of the command's tests expect.

table link_title(letters: Str) -> Str {
  "AD" => "Thigh plate"
  "BC" => "Shin plate"
  else => "Bar"
}

// Returns the lines that list the layers, for an order such as "AB AD BC DC".
pub fn layers(order: Str) -> Text {
  var text = "Layers, from the bottom"
  for index, letters in order.words().list() {
    text.add("\n  {index + 1}  {link_title(letters)} {letters}")
  }

  text
}

// These are for examples/knee.json, at the grid that's in their names. The default is 40.
pub const example_at_8 = """
  Hole distances
    Thigh plate AD    32.72 mm
    Bar AB            54.95 mm
    Shin plate BC     30.00 mm
    Bar DC            61.16 mm
  Pivots
    A  on the thigh at (-24.94, 8.73)      at least 44.2° from flat
    B  on the shin at (30.00, 70.00)       at least 38.1° from flat
    C  on the shin at (30.00, 40.00)       at least 31.5° from flat
    D  on the thigh at (-2.04, 32.10)      at least 29.4° from flat
  It reaches the three poses in order. Over 51 checked steps, its flattest joint is 29.4° from flat.
  Layers, from the bottom
    1  Bar AB
    2  Thigh plate AD
    3  Shin plate BC
    4  Bar DC
  Spacers, 10.00 mm across
    on pin B in layer 2, 15.52 mm clear
    on pin D in layer 3, 25.92 mm clear

  """

pub const example_linkage_at_20 = """
  Hole distances
    Thigh plate AD    31.03 mm
    Bar AB            58.25 mm
    Shin plate BC     32.72 mm
    Bar DC            56.82 mm
  Pivots
    A  on the thigh at (-24.00, 11.00)     at least 34.2° from flat
    B  on the shin at (34.22, 69.12)       at least 33.1° from flat
    C  on the shin at (28.00, 37.00)       at least 37.9° from flat
    D  on the thigh at (2.20, 27.63)       at least 34.1° from flat
  It reaches the three poses in order. Over 54 checked steps, its flattest joint is 33.1° from flat.
  """

pub const example_at_20: Text = """
  {example_linkage_at_20}
  {layers("AB AD BC DC")}
  Spacers, 10.00 mm across
    on pin B in layer 2, 18.84 mm clear
    on pin D in layer 3, 23.98 mm clear

  """

pub const example_linkage_at_40 = """
  Hole distances
    Thigh plate AD    30.14 mm
    Bar AB            58.70 mm
    Shin plate BC     30.27 mm
    Bar DC            59.59 mm
  Pivots
    A  on the thigh at (-24.60, 11.86)     at least 39.7° from flat
    B  on the shin at (34.00, 68.50)       at least 36.8° from flat
    C  on the shin at (30.00, 38.50)       at least 38.2° from flat
    D  on the thigh at (-0.36, 29.77)      at least 35.0° from flat
  It reaches the three poses in order. Over 53 checked steps, its flattest joint is 35.0° from flat.
  """

pub const example_at_40: Text = """
  {example_linkage_at_40}
  {layers("AB AD BC DC")}
  Spacers, 10.00 mm across
    on pin B in layer 2, 18.38 mm clear
    on pin D in layer 3, 27.41 mm clear

  """
