// Each crop as it looks from above. A plant is drawn round the origin, and is 100 units across.
import ../rules/crops { Crop }

// A leaf grows upward from the origin.
table Leaf | outline: Literal {
  round    | "M0 0C-24-12-28-48 0-50C28-48 24-12 0 0"
  oval     | "M0 0C-17-16-17-38 0-51C17-38 17-16 0 0"
  heart    | "M0-6C-28-8-24-36 0-52C24-36 28-8 0-6"
  blade    | "M0 0C-10-18-7-36 5-53C5-34 8-16 0 0"
  frilly   | "M0 0L-15-17Q-26-22-20-30Q-26-41-14-43Q-11-54 0-49Q11-54 14-43Q26-41 20-30Q26-22 15-17Z"
  feather  | "M0 0L-3-13L-15-20L-5-23L-17-33L-5-33L-11-44L-3-41L0-53L3-41L11-44L5-33L17-33L5-23L15-20L3-13Z"
  lobed    | "M0 0L-4-12Q-17-12-19-24L-9-25Q-19-30-16-41L-7-37Q-7-47 0-53Q7-47 7-37L16-41Q19-30 9-25L19-24Q17-12 4-12Z"
  palm     | "M0 0L-2-16Q-17-11-23-26L-17-30L-20-43L-8-43L0-53L8-43L20-43L17-30L23-26Q17-11 2-16Z"
}

// What shows once the crop is ready to pick.
type Harvest = leaves | root | head | florets | berries | pods

data Look {
  leaf: Leaf,
  count: Int,
  outer: Literal,
  inner: Literal,
  rib: Literal,
  harvest: Harvest,
  ripe: Literal,
}

fn Look.new(
  leaf: Leaf,
  count: Int,
  outer: Literal,
  inner: Literal,
  rib: Literal,
  harvest: Harvest,
  ripe: Literal,
) -> Look {
  Look { leaf, count, outer, inner, rib, harvest, ripe }
}

table look_of(crop: Crop) -> Look {
  :lettuce   => Look(:frilly, 7, "#86bd45", "#b3dc68", "#dcf0a8", :leaves, "#dbef9b")
  :spinach   => Look(:round, 6, "#35803f", "#4fa052", "#9ed096", :leaves, "#72ba68")
  :chard     => Look(:round, 6, "#3b7d45", "#58a055", "#f0566a", :leaves, "#e8b73c")
  :beets     => Look(:oval, 6, "#4f8745", "#6ea556", "#a82350", :root, "#96204a")
  :carrots   => Look(:feather, 6, "#58a044", "#80c45c", "#b5e08c", :root, "#f58a23")
  :parsnips  => Look(:lobed, 5, "#639f42", "#8bc05a", "#c5e39a", :root, "#f3e6bb")
  :radishes  => Look(:round, 4, "#5ba14b", "#80c064", "#c0e2a0", :root, "#e83d5c")
  :kale      => Look(:frilly, 8, "#2f6f5e", "#468c77", "#b59ad0", :leaves, "#8062a8")
  :cabbage   => Look(:round, 8, "#5d9a7c", "#85b995", "#d3ebd0", :head, "#c6e3a8")
  :broccoli  => Look(:oval, 9, "#4d8875", "#6aa38a", "#c1ded0", :florets, "#2f7038")
  :peas      => Look(:round, 4, "#69ad62", "#92cc80", "#d0ecbb", :pods, "#cbec7c")
  :beans     => Look(:heart, 3, "#47953f", "#6cb650", "#a8d880", :pods, "#ecdc62")
  :tomatoes  => Look(:lobed, 8, "#3d833c", "#5da549", "#94cc74", :berries, "#e8432e")
  :peppers   => Look(:oval, 8, "#2f7c3c", "#4c9e4b", "#8bc878", :pods, "#fa9c1c")
  :potatoes  => Look(:heart, 6, "#44813b", "#64a04c", "#9cc87a", :berries, "#dccbf2")
  :zucchini  => Look(:palm, 7, "#387c45", "#579c56", "#b4daa2", :pods, "#f6c92e")
  :cucumbers => Look(:palm, 5, "#549c43", "#7aba58", "#bfe298", :pods, "#1f6135")
  :corn      => Look(:blade, 8, "#69a83c", "#98c850", "#cfe68c", :pods, "#f7d851")
  :onions    => Look(:blade, 5, "#5ca558", "#8ac676", "#b0dc98", :root, "#dda75c")
  :leeks     => Look(:blade, 6, "#4d8f7c", "#7ab597", "#b1d8bd", :root, "#eef4dc")
  :basil     => Look(:round, 4, "#3f9b3f", "#68bf52", "#a7e084", :leaves, "#9bdc6e")
}

// The color of a plant that's too small to draw its leaves.
pub fn leaf_color(crop: Crop) -> Literal { look_of(crop).inner }

// This is drawn once. Every plant on the page is a <use> of "#young-CROP" or "#ripe-CROP".
pub view PlantArt() {
  <svg class="plant-art" width="0" height="0" aria-hidden="true">
    <defs>
      for crop in Crop.all {
        look = look_of(crop)
        <g id="young-{crop.name}">
          <Rosette look={look} color={look.outer} size={1.0} turn={0}/>
          <Rosette look={look} color={look.inner} size={0.72} turn={180 / look.count}/>
        </g>
        <g id="ripe-{crop.name}"><use href="#young-{crop.name}"/><Ripe look={look}/></g>
      }
    </defs>
  </svg>
}

pub view CropIcon(crop: Crop) {
  <svg class="crop-icon" viewBox="-54 -54 108 108" aria-hidden="true">
    <use href="#ripe-{crop.name}"/>
  </svg>
}

view Rosette(look: Look, color: Literal, size: F64, turn: Int) {
  for index in 0..look.count {
    <g transform="rotate({turn + index * 360 / look.count}) scale({size})">
      <path d={look.leaf.outline} fill={color} stroke="#12301a55" stroke-width="1.4"/>
      <path d="M0-4V-38" stroke={look.rib} stroke-width="2" stroke-linecap="round"/>
    </g>
  }
}

view Ripe(look: Look) {
  <g fill={look.ripe} stroke="#1c180c55" stroke-width="1.2">
    match look.harvest {
      :leaves => <Rosette look={look} color={look.ripe} size={0.42} turn={10}/>
      :root => <circle r="17"/>
      :head => {
        <circle r="22"/>
        <path d="M-20-8Q2-18 12 18M18-12Q4-14-4-9M-16 15Q-4 14 6 3" fill="none"/>
      }
      :florets => {
        for turn in 0..360 by 60 { <circle cy="-13" r="9" transform="rotate({turn})"/> }
        <circle r="10"/>
      }
      :berries => for turn in [20, 130, 255] {
        <g transform="rotate({turn})"><circle cy="-28" r="8"/><circle cx="11" cy="-17" r="6.5"/></g>
      }
      :pods => for turn in [35, 150, 275] {
        <ellipse cx="3" cy="-21" rx="6" ry="15" transform="rotate({turn})"/>
      }
    }
  </g>
}
