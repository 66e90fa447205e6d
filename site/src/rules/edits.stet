// A change to the garden, as a value. The page can try one on a copy to preview it, and save it
// later.
import time { Date }
import ./catalog { is_put, may_have }
import ./crops { Crop, CropId }
import ./garden { Bed, Garden, has_room_for, strands_a_patch }
import ./patch { Patch }
import ./planting_day { PlantingDay }
import ./plants { plant_count }
import ./season { Frost, FrostsCrossed, month_and_day, once_entered }

pub type Edit =
  | put_patch(Patch)
  | remove_patch(id: Int)
  | put_bed(Bed)
  | move_bed(bed: Bed, right: Int, down: Int)
  | remove_bed(id: Int)
  | put_crop(Crop)
  | remove_crop(CropId)
  | set_frost(frost: Frost, date: Date)
  | set_planting_day(PlantingDay)
  | replace_all(Garden)

pub fn edited(take garden: Garden, change: Edit) -> Garden {
  claim succeeds == is_allowed(change, old garden)

  // Nobody loses a patch that they didn't ask to be rid of, and nobody is left with one they did.
  claim if succeeds and change is not :replace_all(_) {
    every patch in old garden.patches {
      result.patches.any(it => it.id == patch.id) != removes(change, patch, old garden.beds)
    }
  }

  // No bed or patch appears unasked.
  claim if succeeds and change is not :replace_all(_) {
    (every bed in result.beds {
      change == :put_bed(bed) or (old garden.beds).any(it => it.id == bed.id)
    })
      and every patch in result.patches {
        change == :put_patch(patch) or (old garden.patches).any(it => it.id == patch.id)
      }
  }

  // A bed or a patch that the change isn't about is just as it was.
  claim if succeeds and change is not :replace_all(_) {
    every bed in old garden.beds {
      is_about_bed(change, bed.id)
        or (result.beds.has(bed) and every patch in old garden.patches {
          if bed.ground.holds(patch.ground) {
            is_about_patch(change, patch) or result.patches.has(patch)
          }
        })
    }
  }

  // What's put or moved arrives just as it was asked for.
  claim if succeeds {
    match change {
      :put_patch(patch) => result.patches.has(patch)
      :put_bed(bed) => result.beds.has(bed)
      :move_bed(moved, right, down) => every bed in old garden.beds {
        bed.id != moved.id or any now in result.beds {
          now.id == bed.id
            and now.ground.x.start == bed.ground.x.start + right
            and now.ground.y.start == bed.ground.y.start + down
        }
      }
      :remove_bed(id) => not result.beds.any(bed => bed.id == id)
      else => true
    }
  }

  // Each frost has the month and day that were last entered for it, so neither changes the other.
  claim if succeeds {
    match change {
      :set_frost(frost, date) => (
        month_and_day(result.frosts.spring),
        month_and_day(result.frosts.autumn),
      ) == once_entered(old garden.frosts, frost, date)
        and result.beds == old garden.beds
        and result.patches == old garden.patches
      :replace_all(other) => result == other
      else => result.frosts == old garden.frosts
    }
  }

  // So is the planting day.
  claim if succeeds {
    match change {
      :set_planting_day(day) => result.planting_day == day
      :replace_all(_) => true
      else => result.planting_day == old garden.planting_day
    }
  }

  // Choosing a day changes no patch that's already drawn.
  claim if succeeds and change is :set_planting_day(_) {
    result.patches == old garden.patches and result.beds == old garden.beds
  }

  // The crops change only as they're asked to.
  claim if succeeds {
    match change {
      :put_crop(crop) => is_put(crop, old garden.catalog.crops, result.catalog.crops)
      :remove_crop(id) =>
        result.catalog.crops == (old garden.catalog.crops).filter(it => it.id != id)
      :replace_all(_) => true
      else => result.catalog == old garden.catalog
    }
  }

  // No change to a crop moves, removes or redates a patch, or changes its number of plants.
  claim if succeeds and change is :put_crop(_) | :remove_crop(_) {
    result.patches.size == old garden.patches.size
      and every at, patch in old garden.patches { is_undisturbed(patch, result.patches[at]) }
  }

  match change {
    :put_patch(patch) => garden.put_patch(patch)
    :remove_patch(id) => garden.remove_patch(id)
    :put_bed(bed) => garden.put_bed(bed)
    :move_bed(bed, right, down) => garden.move_bed(bed.id, right, down)
    :remove_bed(id) => garden.remove_bed(id)
    :put_crop(crop) => garden.put_crop(crop)
    :remove_crop(id) => garden.remove_crop(id)
    :set_frost(frost, date) => garden.frosts = garden.frosts.with_frost(frost, date)
      else fail FrostsCrossed {}
    :set_planting_day(day) => garden.planting_day = day
    :replace_all(other) => return other
  }

  garden
}

spec fn removes(change: Edit, patch: Patch, beds: [Bed]) -> Bool {
  match change {
    :remove_patch(id) => id == patch.id
    :remove_bed(id) => any bed in beds { bed.id == id and bed.ground.holds(patch.ground) }
    else => false
  }
}

spec fn is_allowed(change: Edit, garden: Garden) -> Bool {
  match change {
    :put_patch(patch) => garden.catalog.crops.has(patch.crop)
      and any bed in garden.beds { bed.ground.holds(patch.ground) }
    :put_bed(bed) => has_room_for(garden.beds, bed) and not strands_a_patch(garden, bed)
    :move_bed(moved, right, down) => every bed in garden.beds {
      bed.id != moved.id
        or has_room_for(garden.beds, Bed { ..bed, ground: bed.ground.shifted(right, down) })
    }
    :set_frost(frost, date) => {
      (spring, autumn) = once_entered(garden.frosts, frost, date)
      spring < autumn
    }
    :put_crop(crop) => may_have(garden.catalog, crop)
    :remove_crop(id) => id is :own(_) and every patch in garden.patches { patch.crop.id != id }
    else => true
  }
}

spec fn is_undisturbed(before: Patch, after: Patch) -> Bool {
  after.crop.id == before.crop.id
    and after == Patch { ..before, crop: after.crop }
    and plant_count(after) == plant_count(before)
}

spec fn is_about_bed(change: Edit, id: Int) -> Bool {
  match change {
    :put_bed(bed) | :move_bed(bed, _, _) => bed.id == id
    else => change == :remove_bed(id)
  }
}

spec fn is_about_patch(change: Edit, patch: Patch) -> Bool {
  match change {
    :put_patch(new) => new.id == patch.id
    :put_crop(crop) => crop.id == patch.crop.id
    else => change == :remove_patch(patch.id)
  }
}
