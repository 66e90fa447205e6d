// What the page knows about each crop. These are usual figures for a temperate garden, and each
// patch has its own copy of them to edit.

pub table Family | label: Str {
  beet           | "beet family"
  cabbage        | "cabbage family"
  carrot         | "carrot family"
  daisy          | "daisy family"
  grass          | "grass family"
  legume         | "bean family"
  mint           | "mint family"
  nightshade     | "nightshade family"
  onion          | "onion family"
  squash         | "squash family"
}

// The centimeters from a plant to its neighbors.
pub type Spacing = Int where 3 <= it <= 200, "Enter a spacing from 3 to 200 cm."

// The days from planting to the first harvest.
pub type GrowingDays = Int where 7 <= it <= 365, "Enter from 7 to 365 days."

// The days from the first harvest to the last, counting both.
pub type PickingDays = Int where 1 <= it <= 365, "Enter from 1 to 365 days."

// `indoors` is how many weeks a crop is raised before it's planted out, or 0 if it goes straight in
// the ground. `earliest` is how many weeks after the last spring frost it can first be planted,
// which is negative for one that stands some cold.
pub table Crop | label: Str | family: Family | spacing: Spacing | growing: GrowingDays
    | picking: PickingDays | indoors: u8 | earliest: i8 {
  lettuce   | "Lettuce"   | :daisy      | 25 | 45  | 14 | 4 | -4
  spinach   | "Spinach"   | :beet       | 15 | 40  | 14 | 0 | -6
  chard     | "Chard"     | :beet       | 30 | 50  | 56 | 4 | -2
  beets     | "Beets"     | :beet       | 10 | 55  | 14 | 0 | -3
  carrots   | "Carrots"   | :carrot     | 8  | 70  | 21 | 0 | -3
  parsnips  | "Parsnips"  | :carrot     | 15 | 120 | 28 | 0 | -3
  radishes  | "Radishes"  | :cabbage    | 8  | 25  | 10 | 0 | -5
  kale      | "Kale"      | :cabbage    | 40 | 55  | 56 | 5 | -4
  cabbage   | "Cabbage"   | :cabbage    | 45 | 75  | 14 | 6 | -3
  broccoli  | "Broccoli"  | :cabbage    | 45 | 65  | 21 | 6 | -3
  peas      | "Peas"      | :legume     | 10 | 60  | 21 | 0 | -5
  beans     | "Beans"     | :legume     | 15 | 55  | 21 | 0 | 1
  tomatoes  | "Tomatoes"  | :nightshade | 50 | 75  | 56 | 6 | 2
  peppers   | "Peppers"   | :nightshade | 40 | 75  | 49 | 8 | 3
  potatoes  | "Potatoes"  | :nightshade | 35 | 90  | 14 | 0 | -2
  zucchini  | "Zucchini"  | :squash     | 80 | 50  | 56 | 3 | 2
  cucumbers | "Cucumbers" | :squash     | 40 | 55  | 42 | 3 | 2
  corn      | "Corn"      | :grass      | 30 | 80  | 14 | 0 | 2
  onions    | "Onions"    | :onion      | 10 | 100 | 14 | 8 | -4
  leeks     | "Leeks"     | :onion      | 15 | 100 | 28 | 8 | -2
  basil     | "Basil"     | :mint       | 20 | 35  | 56 | 5 | 2
}

// Whether a frost kills the crop. The others can still be picked or dug after one.
pub fn Crop.is_tender(self) -> Bool {
  self is :beans | :tomatoes | :peppers | :zucchini | :cucumbers | :corn | :basil
}
