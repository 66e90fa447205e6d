// Each staple as it looks from above. A plant is drawn round the origin, and is 100 units across.
import ../rules/crops { Staple }
import ./rings { ring }

type Leaf = round | oval | heart | blade | frilly | feather | lobed | palm

// A leaf grows upward from the origin.
fn outline_of(leaf: Leaf) -> Text {
  match leaf {
    :round => "M 0,0 C -24,-12 -28,-48 0,-50 C 28,-48 24,-12 0,0"
    :oval => "M 0,0 C -17,-16 -17,-38 0,-51 C 17,-38 17,-16 0,0"
    :heart => "M 0,-6 C -28,-8 -24,-36 0,-52 C 24,-36 28,-8 0,-6"
    :blade => "M 0,0 C -10,-18 -7,-36 5,-53 C 5,-34 8,-16 0,0"
    :frilly => "M 0,0 L -15,-17 Q -26,-22 -20,-30 Q -26,-41 -14,-43 Q -11,-54 0,-49 Q 11,-54 "
      + "14,-43 Q 26,-41 20,-30 Q 26,-22 15,-17 Z"
    :feather => "M 0,0 L -3,-13 -15,-20 -5,-23 -17,-33 -5,-33 -11,-44 -3,-41 0,-53 3,-41 11,-44"
      + " 5,-33 17,-33 5,-23 15,-20 3,-13 Z"
    :lobed => "M 0,0 L -4,-12 Q -17,-12 -19,-24 L -9,-25 Q -19,-30 -16,-41 L -7,-37 Q -7,-47 "
      + "0,-53 Q 7,-47 7,-37 L 16,-41 Q 19,-30 9,-25 L 19,-24 Q 17,-12 4,-12 Z"
    :palm => "M 0,0 L -2,-16 Q -17,-11 -23,-26 L -17,-30 -20,-43 -8,-43 0,-53 8,-43 20,-43 "
      + "17,-30 23,-26 Q 17,-11 2,-16 Z"
  }
}

const midrib = "M 0,-4 L 0,-38"
const berry = "M -9,-24 C -9,-36 9,-36 9,-24 C 9,-12 -9,-12 -9,-24"
const pod = "M 3,-6 C -5,-10 -5,-33 3,-36 C 11,-33 11,-10 3,-6"

// What shows once the crop is ready to pick.
type Harvest = leaves | root | head | florets | berries | pods

data Look {
  leaf: Leaf,
  count: Int,
  outer: Literal,
  inner: Literal,
  rib: Literal,
  harvest: Harvest,
  ripe: Literal,
}

fn Look.new(
  leaf: Leaf,
  count: Int,
  outer: Literal,
  inner: Literal,
  rib: Literal,
  harvest: Harvest,
  ripe: Literal,
) -> Look {
  Look { leaf, count, outer, inner, rib, harvest, ripe }
}

table look_of(picture: Staple) -> Look {
  :lettuce   => Look(:frilly, 7, "#86bd45", "#b3dc68", "#dcf0a8", :leaves, "#dbef9b")
  :spinach   => Look(:round, 6, "#35803f", "#4fa052", "#9ed096", :leaves, "#72ba68")
  :chard     => Look(:round, 6, "#3b7d45", "#58a055", "#f0566a", :leaves, "#e8b73c")
  :beets     => Look(:oval, 6, "#4f8745", "#6ea556", "#a82350", :root, "#96204a")
  :carrots   => Look(:feather, 6, "#58a044", "#80c45c", "#b5e08c", :root, "#f58a23")
  :parsnips  => Look(:lobed, 5, "#639f42", "#8bc05a", "#c5e39a", :root, "#f3e6bb")
  :radishes  => Look(:round, 4, "#5ba14b", "#80c064", "#c0e2a0", :root, "#e83d5c")
  :kale      => Look(:frilly, 8, "#2f6f5e", "#468c77", "#b59ad0", :leaves, "#8062a8")
  :cabbage   => Look(:round, 8, "#5d9a7c", "#85b995", "#d3ebd0", :head, "#c6e3a8")
  :broccoli  => Look(:oval, 9, "#4d8875", "#6aa38a", "#c1ded0", :florets, "#2f7038")
  :peas      => Look(:round, 4, "#69ad62", "#92cc80", "#d0ecbb", :pods, "#cbec7c")
  :beans     => Look(:heart, 3, "#47953f", "#6cb650", "#a8d880", :pods, "#ecdc62")
  :tomatoes  => Look(:lobed, 8, "#3d833c", "#5da549", "#94cc74", :berries, "#e8432e")
  :peppers   => Look(:oval, 8, "#2f7c3c", "#4c9e4b", "#8bc878", :pods, "#fa9c1c")
  :potatoes  => Look(:heart, 6, "#44813b", "#64a04c", "#9cc87a", :berries, "#dccbf2")
  :zucchini  => Look(:palm, 7, "#387c45", "#579c56", "#b4daa2", :pods, "#f6c92e")
  :cucumbers => Look(:palm, 5, "#549c43", "#7aba58", "#bfe298", :pods, "#1f6135")
  :corn      => Look(:blade, 8, "#69a83c", "#98c850", "#cfe68c", :pods, "#f7d851")
  :onions    => Look(:blade, 5, "#5ca558", "#8ac676", "#b0dc98", :root, "#dda75c")
  :leeks     => Look(:blade, 6, "#4d8f7c", "#7ab597", "#b1d8bd", :root, "#eef4dc")
  :basil     => Look(:round, 4, "#3f9b3f", "#68bf52", "#a7e084", :leaves, "#9bdc6e")
}

// The color of a plant that's too small to draw its leaves.
pub fn leaf_color(picture: Staple) -> Literal { look_of(picture).inner }

// This is drawn once. Every plant on the page is a <use> of "#young-NAME" or "#ripe-NAME".
pub view PlantArt() {
  <svg class="plant-art" width="0" height="0" aria-hidden="true">
    <defs>
      for picture in Staple.all {
        look = look_of(picture)
        <g id="young-{picture.name}">
          <Rosette look={look} color={look.outer} size={1.0} turn={0}/>
          <Rosette look={look} color={look.inner} size={0.72} turn={180 / look.count}/>
          <path d={ring(midrib, look.count)} stroke={look.rib} stroke-width="1.8"/>
        </g>
        <g id="ripe-{picture.name}"><use href="#young-{picture.name}"/><Ripe look={look}/></g>
      }
    </defs>
  </svg>
}

pub view CropIcon(picture: Staple) {
  <svg class="crop-icon" viewBox="-54 -54 108 108" aria-hidden="true">
    <use href="#ripe-{picture.name}"/>
  </svg>
}

view Rosette(look: Look, color: Literal, size: F64, turn: Int) {
  <path
    d={ring(outline_of(look.leaf), look.count, size: size, turn: turn)}
    fill={color}
    stroke="#12301a40"
  />
}

view Ripe(look: Look) {
  match look.harvest {
    :leaves => <Rosette look={look} color={look.ripe} size={0.42} turn={10}/>
    :root => <circle r="17" fill={look.ripe}/>
    :head => {
      <circle r="22" fill={look.ripe} stroke={look.outer}/>
      <path d="M-20-8Q2-18 12 18M18-12Q4-14-4-9M-16 15Q-4 14 6 3" fill="none" stroke={look.outer}/>
    }
    :florets => {
      <path d={ring(berry, 7, size: 0.7)} fill={look.ripe} stroke={look.inner}/>
      <circle r="13" fill={look.ripe} stroke={look.inner}/>
    }
    :berries => <path
      d="{ring(berry, 3, size: 1.1)} {ring(berry, 2, size: 0.7, turn: 45)}"
      fill={look.ripe}
    />
    :pods => <path d={ring(pod, 3, turn: 35)} fill={look.ripe}/>
  }
}
