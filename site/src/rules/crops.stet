// What the page knows about a crop. Each patch has its own spacing, growing time and length of
// harvest, which start as its crop's.

pub table Family | label: Str {
  beet           | "beet family"
  cabbage        | "cabbage family"
  carrot         | "carrot family"
  daisy          | "daisy family"
  grass          | "grass family"
  legume         | "bean family"
  mint           | "mint family"
  nightshade     | "nightshade family"
  onion          | "onion family"
  squash         | "squash family"
  own            | "a family of its own"
}

// The centimeters from a plant to its neighbors.
pub type Spacing = Int where 3 <= it <= 200, "Enter a spacing from 3 to 200 cm."

// The days from planting to the first harvest.
pub type GrowingDays = Int where 7 <= it <= 365, "Enter from 7 to 365 days."

// The days from the first harvest to the last, counting both.
pub type PickingDays = Int where 1 <= it <= 365, "Enter from 1 to 365 days."

// How long a crop is raised before it's planted out. It's 0 if it goes straight in the ground.
pub type WeeksIndoors = Int where 0 <= it <= 16, "Enter from 0 to 16 weeks."

// How many weeks after the last spring frost a crop can first be planted. It's negative for one
// that stands some cold.
pub type EarliestWeek = Int where -12 <= it <= 12, "Choose a week within 12 of the frost."

// A frost kills a tender crop. A hardy one can still be picked or dug after one, and one that
// stands the winter goes on ripening too.
pub table Hardiness | label: Str {
  tender            | "Tender"
  hardy             | "Hardy"
  winter            | "Stands the winter"
}

// The 21 crops that every garden has, with their usual figures for a temperate climate.
pub table Staple | label: Str | family: Family | spacing: Spacing | growing: GrowingDays
    | picking: PickingDays | indoors: WeeksIndoors | earliest: EarliestWeek {
  lettuce   | "Lettuce"   | :daisy      | 25 | 45  | 14 | 4 | -4
  spinach   | "Spinach"   | :beet       | 15 | 40  | 14 | 0 | -6
  chard     | "Chard"     | :beet       | 30 | 50  | 56 | 4 | -2
  beets     | "Beets"     | :beet       | 10 | 55  | 14 | 0 | -3
  carrots   | "Carrots"   | :carrot     | 8  | 70  | 21 | 0 | -3
  parsnips  | "Parsnips"  | :carrot     | 15 | 120 | 28 | 0 | -3
  radishes  | "Radishes"  | :cabbage    | 8  | 25  | 10 | 0 | -5
  kale      | "Kale"      | :cabbage    | 40 | 55  | 56 | 5 | -4
  cabbage   | "Cabbage"   | :cabbage    | 45 | 75  | 14 | 6 | -3
  broccoli  | "Broccoli"  | :cabbage    | 45 | 65  | 21 | 6 | -3
  peas      | "Peas"      | :legume     | 10 | 60  | 21 | 0 | -5
  beans     | "Beans"     | :legume     | 15 | 55  | 21 | 0 | 1
  tomatoes  | "Tomatoes"  | :nightshade | 50 | 75  | 56 | 6 | 2
  peppers   | "Peppers"   | :nightshade | 40 | 75  | 49 | 8 | 3
  potatoes  | "Potatoes"  | :nightshade | 35 | 90  | 14 | 0 | -2
  zucchini  | "Zucchini"  | :squash     | 80 | 50  | 56 | 3 | 2
  cucumbers | "Cucumbers" | :squash     | 40 | 55  | 42 | 3 | 2
  corn      | "Corn"      | :grass      | 30 | 80  | 14 | 0 | 2
  onions    | "Onions"    | :onion      | 10 | 100 | 14 | 8 | -4
  leeks     | "Leeks"     | :onion      | 15 | 100 | 28 | 8 | -2
  basil     | "Basil"     | :mint       | 20 | 35  | 56 | 5 | 2
}

table hardiness_of(staple: Staple) -> Hardiness {
  :beans or :tomatoes or :peppers or :zucchini or :cucumbers or :corn or :basil => :tender
  else => :hardy
}

pub type CropId = staple(Staple) | own(u32)

pub data Crop {
  key id: CropId,
  label: Text,
  picture: Staple,
  family: Family,
  hardiness: Hardiness,
  spacing: Spacing,
  growing: GrowingDays,
  picking: PickingDays,
  indoors: WeeksIndoors,
  earliest: EarliestWeek,
}
  where hardiness != :tender or earliest >= 1,
    "A tender crop's earliest planting has to be at least a week after the spring frost."

// A staple with its usual figures.
pub fn Crop.new(staple: Staple) -> Crop {
  Crop {
    id: :staple(staple),
    label: staple.label,
    picture: staple,
    family: staple.family,
    hardiness: hardiness_of(staple),
    spacing: staple.spacing,
    growing: staple.growing,
    picking: staple.picking,
    indoors: staple.indoors,
    earliest: staple.earliest,
  }
}

pub const usual_crops: List<Crop> = Staple.all.map(staple => Crop(staple))

// What it's called in the middle of a sentence. A name that was typed keeps its capitals.
pub fn Crop.name(self) -> Text {
  if @id is :staple(staple) { staple.name } else { @label }
}

pub fn Crop.is_tender(self) -> Bool { @hardiness == :tender }
pub fn Crop.stands_the_winter(self) -> Bool { @hardiness == :winter }

pub fn Crop.is_related_to(self, other: Crop) -> Bool {
  // A crop with a family of its own has no relative but itself.
  claim if @family == :own or other.family == :own {
    result == (@family == other.family and @id == other.id)
  } else {
    result == (@family == other.family)
  }

  @family == other.family and (@family != :own or @id == other.id)
}
