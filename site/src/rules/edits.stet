// A change to the garden, as a value. The page can try one on a copy to preview it, and save it
// later.
import ./garden { Bed, Garden }
import ./patch { Patch }
import ./season { Frosts }

pub type Edit =
  | put_patch(Patch)
  | remove_patch(id: Int)
  | put_bed(Bed)
  | move_bed(bed: Bed, right: Int, down: Int)
  | remove_bed(id: Int)
  | set_frosts(Frosts)
  | replace_all(Garden)

pub fn edited(take garden: Garden, change: Edit) -> Garden {
  match change {
    :put_patch(patch) => garden.put_patch(patch)
    :remove_patch(id) => garden.remove_patch(id)
    :put_bed(bed) => garden.put_bed(bed)
    :move_bed(bed, right, down) => garden.move_bed(bed.id, right, down)
    :remove_bed(id) => garden.remove_bed(id)
    :set_frosts(frosts) => garden.frosts = frosts
    :replace_all(other) => return other
  }

  garden
}
