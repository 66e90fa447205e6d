// The whole plan: the beds, every year's patches, the frost dates, the planting day and the crops.
import json { Json }
import time { Date }
import ./catalog { Catalog, is_put, may_have }
import ./crops { Crop, CropId }
import ./names { loaded_crop_name }
import ./patch { Patch, SavedPatch }
import ./planting_day { PlantingDay }
import ./season { Frosts, days_of }
import ./space { Ground }

// These keep the plan to a size that can be drawn and worked on. They're in centimeters.
pub const longest_bed = 1500
pub const land = Ground(0, 0, 5000, 5000)

pub data Bed { key id: Int, name: Text, ground: Ground }

// `strands` has a patch that the change would leave outside its bed, and `in_use` has all the
// patches of a crop that was to be removed.
pub type Refusal =
  | outside_beds
  | off_the_land
  | too_long
  | overlaps(Bed)
  | strands(Patch)
  | unknown_crop
  | in_use(List<Patch>)

// Patches may conflict, since a gardener has to be able to try things. The page points those out.
pub type Garden {
  pub readonly beds: List<Bed>,
  pub readonly patches: List<Patch>,
  pub frosts: Frosts,
  pub planting_day: PlantingDay,
  pub readonly catalog: Catalog,
}
  claim every i in 0..@beds.size {
    every j in 0..i {
      @beds[i].id != @beds[j].id and not @beds[i].ground.overlaps(@beds[j].ground)
    }
  }
  claim every i in 0..@patches.size {
    every j in 0..i { @patches[i].id != @patches[j].id }
  }
  claim every patch in @patches {
    any bed in @beds { bed.ground.holds(patch.ground) }
  }
  // A patch has its crop as the garden knows it now, so no rule has to look one up.
  claim every patch in @patches { @catalog.crops.has(patch.crop) }

pub fn Garden.new(frosts: Frosts, catalog: Catalog = Catalog()) -> Garden {
  Garden { beds: [], patches: [], frosts, planting_day: :any_day, catalog }
}

pub fn Garden.bed(self, id: Int) -> Bed? {
  claim every bed: Bed { (result == bed) == (@beds.has(bed) and bed.id == id) }

  @beds.first_where(bed => bed.id == id)
}

pub fn Garden.patch(self, id: Int) -> Patch? {
  claim every patch: Patch {
    (result == patch) == (@patches.has(patch) and patch.id == id)
  }

  @patches.first_where(patch => patch.id == id)
}

pub fn Garden.bed_at(self, x: Int, y: Int) -> Bed? {
  @beds.first_where(bed => bed.ground.has(x, y))
}

pub fn Garden.bed_under(self, ground: Ground) -> Bed? {
  @beds.first_where(bed => bed.ground.holds(ground))
}

pub fn Garden.next_bed_id(self) -> Int { unused_id(@beds.map(bed => bed.id)) }
pub fn Garden.next_patch_id(self) -> Int { unused_id(@patches.map(patch => patch.id)) }

// Ids count upward. A file may have the largest that can be loaded, and then a gap is filled
// instead.
fn unused_id(ids: [Int]) -> Int {
  claim not ids.has(result) and u32.of(result) is not none

  next = (ids.max() else 0) + 1
  if u32.of(next) is not none { return next }
  var id: u32 = 1
  while ids.has(id) { id += 1 }
  id
}

// How far the beds reach, to the right and down.
pub fn Garden.right_edge(self) -> Int { @beds.map(bed => bed.ground.x.end).max() else 0 }
pub fn Garden.bottom_edge(self) -> Int { @beds.map(bed => bed.ground.y.end).max() else 0 }

pub fn Garden.planted_in(self, year: Int) -> List<Patch> {
  claim every patch: Patch {
    result.count(it => it == patch)
      == if patch.planted.year == year { @patches.count(it => it == patch) } else { 0 }
  }

  @patches.filter(patch => patch.planted.year == year)
}

// The patches that are in the ground on any day of the year, whenever they were planted.
pub fn Garden.grown_in(self, year: Int) -> List<Patch> {
  claim every patch: Patch {
    result.has(patch)
      == (@patches.has(patch) and any date: Date {
        date.year == year
          and 0 <= date.day_number() - patch.planted.day_number() < patch.growing + patch.picking
      })
  }

  days = days_of(year)
  @patches.filter(patch => patch.days().overlaps(days))
}

// Adds the patch, or replaces the one that has its id.
pub fn Garden.put_patch(edit self, patch: Patch) {
  claim succeeds
    == (@catalog.crops.has(patch.crop) and any bed in @beds { bed.ground.holds(patch.ground) })
  claim if fails { identical(self, old self) } else { @patches.has(patch) }
  claim every other in old @patches { other.id == patch.id or @patches.has(other) }
  claim every other in @patches { other == patch or (old @patches).has(other) }
  claim @beds == old @beds and @frosts == old @frosts and @catalog == old @catalog

  if @bed_under(patch.ground) is none { fail Refusal.outside_beds }
  if @catalog.crop(patch.crop.id) != patch.crop { fail Refusal.unknown_crop }
  match @patches.find_where(other => other.id == patch.id) {
    some(index) => @patches[index] = patch
    none => @patches.push(patch)
  }
}

pub fn Garden.remove_patch(edit self, id: Int) {
  // Every other patch stays, even one on the same ground.
  claim every patch: Patch {
    @patches.has(patch) == ((old @patches).has(patch) and patch.id != id)
  }

  claim @beds == old @beds and @frosts == old @frosts and @catalog == old @catalog

  index = @patches.find_where(patch => patch.id == id) else return
  _ = @patches.remove(index)
}

// Adds the bed, or replaces the one that has its id. Its patches stay where they are.
pub fn Garden.put_bed(edit self, bed: Bed) {
  claim succeeds == (has_room_for(old @beds, bed) and not strands_a_patch(old self, bed))
  claim if fails { identical(self, old self) } else { @beds.has(bed) }
  claim every other in old @beds { other.id == bed.id or @beds.has(other) }
  claim every other in @beds { other == bed or (old @beds).has(other) }
  claim @patches == old @patches and @frosts == old @frosts and @catalog == old @catalog

  @check_room_for(bed)
  index = @beds.find_where(other => other.id == bed.id) else return @beds.push(bed)
  before = @beds[index].ground
  stranded = @patches.first_where(it => before.holds(it.ground) and not bed.ground.holds(it.ground))
  if stranded is some(patch) { fail Refusal.strands(patch) }
  @beds[index] = bed
}

// Moves a bed along with every year's patches in it.
pub fn Garden.move_bed(edit self, id: Int, right: Int, down: Int) {
  claim if fails { identical(self, old self) }
  claim if not (old @beds).any(bed => bed.id == id) { succeeds and identical(self, old self) }
  claim @beds.size == old @beds.size and @patches.size == old @patches.size
  claim @frosts == old @frosts and @catalog == old @catalog

  // The bed moves if there's room for it, and no other does.
  claim every at, bed in old @beds {
    if bed.id != id {
      @beds[at] == bed
    } else {
      moved = Bed { ..bed, ground: bed.ground.shifted(right, down) }
      succeeds == has_room_for(old @beds, moved) and (fails or @beds[at] == moved)
    }
  }

  // Its patches move just as far, and nothing else about any patch changes.
  claim every bed in old @beds {
    every at, patch in old @patches {
      if succeeds and bed.ground.holds(patch.ground) {
        @patches[at]
          == if bed.id == id {
            Patch { ..patch, ground: patch.ground.shifted(right, down) }
          } else {
            patch
          }
      }
    }
  }

  index = @beds.find_where(bed => bed.id == id) else return
  before = @beds[index].ground
  moved = Bed { ..@beds[index], ground: before.shifted(right, down) }
  @check_room_for(moved)
  @beds[index] = moved
  @patches = @patches.map(it => {
    if before.holds(it.ground) {
      Patch { ..it, ground: it.ground.shifted(right, down) }
    } else {
      it
    }
  })
}

// Removes a bed along with every year's patches in it.
pub fn Garden.remove_bed(edit self, id: Int) {
  claim every bed: Bed { @beds.has(bed) == ((old @beds).has(bed) and bed.id != id) }
  claim @frosts == old @frosts and @catalog == old @catalog

  // The other beds keep all their patches.
  claim every patch: Patch {
    @patches.has(patch)
      == ((old @patches).has(patch) and any bed in @beds { bed.ground.holds(patch.ground) })
  }

  index = @beds.find_where(bed => bed.id == id) else return
  removed = @beds.remove(index)
  @patches.retain(patch => not removed.ground.holds(patch.ground))
}

// Adds the crop, or replaces the one that has its id, in every year's patches too.
pub fn Garden.put_crop(edit self, crop: Crop) {
  claim succeeds == may_have(old @catalog, crop)
  claim if fails {
    identical(self, old self)
  } else {
    is_put(crop, old @catalog.crops, @catalog.crops)
  }

  claim @beds == old @beds and @frosts == old @frosts

  // Its patches follow it, and keep their own ground, dates and figures.
  claim @patches.size == old @patches.size
  claim every at, patch in old @patches {
    @patches[at]
      == if succeeds and patch.crop.id == crop.id { Patch { ..patch, crop } } else { patch }
  }

  @catalog.put(crop)
  @patches = @patches.map(it => if it.crop.id == crop.id { Patch { ..it, crop } } else { it })
}

pub fn Garden.remove_crop(edit self, id: CropId) {
  claim succeeds == (id is :own(_) and every patch in @patches { patch.crop.id != id })
  claim if fails { identical(self, old self) }
  claim if succeeds {
    @catalog.crops == (old @catalog.crops).filter(crop => crop.id != id)
  }

  claim @beds == old @beds and @patches == old @patches and @frosts == old @frosts

  planted = @patches.filter(patch => patch.crop.id == id)
  if not planted.is_empty() { fail Refusal.in_use(planted) }
  @catalog.remove(id)
}

fn Garden.check_room_for(self, bed: Bed) {
  if not land.holds(bed.ground) { fail Refusal.off_the_land }
  if max(bed.ground.width(), bed.ground.depth()) > longest_bed { fail Refusal.too_long }
  in_the_way = @beds.first_where(other => other.id != bed.id and other.ground.overlaps(bed.ground))
  if in_the_way is some(other) { fail Refusal.overlaps(other) }
}

// The bed is within the garden's 50 m, is at most 15 m each way, and is clear of the other beds.
pub spec fn has_room_for(beds: [Bed], bed: Bed) -> Bool {
  [bed.ground.x, bed.ground.y].all(
    side => 0 <= side.start and side.end <= 5000 and side.end - side.start <= 1500
  ) and every other in beds { other.id == bed.id or not other.ground.overlaps(bed.ground) }
}

// Whether the bed with this one's id has a patch that this one has no room for.
pub spec fn strands_a_patch(garden: Garden, bed: Bed) -> Bool {
  any before in garden.beds {
    before.id == bed.id and any patch in garden.patches {
      before.ground.holds(patch.ground) and not bed.ground.holds(patch.ground)
    }
  }
}

// `crops` leaves out the staples that have their usual figures.
pub data Saved {
  beds: List<Bed>,
  patches: List<SavedPatch>,
  frosts: Frosts,
  planting_day: PlantingDay = :any_day,
  crops: List<Crop> = [],
}

// A garden is loaded a piece at a time, so one that breaks the rules is turned down.
pub Garden is StandIn {
  fn stand_in(self) -> Saved {
    Saved {
      beds: @beds,
      patches: @patches.map(patch => patch.saved()),
      frosts: @frosts,
      planting_day: @planting_day,
      crops: @catalog.unusual(),
    }
  }

  fn from_stand_in(take saved: Saved) -> Garden? {
    // A huge id would leave no room for the next one.
    ids = saved.beds.map(bed => bed.id) + saved.patches.map(patch => patch.id)
    if ids.any(id => u32.of(id) is none) { return none }

    var garden = Garden(saved.frosts)
    garden.planting_day = saved.planting_day
    for crop in saved.crops {
      garden.put_crop(Crop { ..crop, label: loaded_crop_name(crop.label) }) catch _ { return none }
    }

    for bed in saved.beds {
      garden.put_bed(bed) catch _ { return none }
    }

    for patch in saved.patches {
      garden.put_patch(try patch.loaded(garden.catalog.crops)) catch _ { return none }
    }

    // Something is missing if an id was used twice.
    is_whole = garden.beds.size == saved.beds.size
      and garden.patches.size == saved.patches.size
      and Set.of(saved.crops.map(crop => crop.id)).size == saved.crops.size
    if is_whole { garden } else { none }
  }
}

pub Saved is Json
