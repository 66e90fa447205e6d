// A patch is one crop on one rectangle of ground, from the day it's planted to its last harvest.
import time { Date }
import ./crops { Crop, CropId, GrowingDays, PickingDays, Spacing, Staple }
import ./space { Ground, Span, Spell, Spot }

pub table Rows | label: Str {
  square       | "Square"
  staggered    | "Staggered"
}

pub data Patch {
  key id: Int,
  crop: Crop,
  ground: Ground,
  spacing: Spacing,
  rows: Rows,
  planted: Date,
  growing: GrowingDays,
  picking: PickingDays,
}

// A patch with its crop's figures.
pub fn Patch.new(id: Int, crop: Crop, ground: Ground, planted: Date) -> Patch {
  Patch {
    id,
    crop,
    ground,
    spacing: crop.spacing,
    rows: :square,
    planted,
    growing: crop.growing,
    picking: crop.picking,
  }
}

// The day of the first harvest.
pub fn Patch.mature_day(self) -> Int { @planted.day_number() + @growing }

pub fn Patch.days(self) -> Span {
  // It's in the ground from its planting date through its last harvest.
  claim result.start == @planted.day_number() and result.length() == @growing + @picking

  Span { start: @planted.day_number(), end: @mature_day() + @picking }
}

pub fn Patch.harvest_days(self) -> Span {
  claim result.start == @planted.day_number() + @growing and result.length() == @picking

  Span { start: @mature_day(), end: @days().end }
}

pub fn Patch.spell(self) -> Spell {
  // This is spelled out, since every rule about conflicts and free space rests on it.
  claim every spot: Spot {
    result.has(spot)
      == (@ground.x.start <= spot.x < @ground.x.end
        and @ground.y.start <= spot.y < @ground.y.end
        and 0 <= spot.day - @planted.day_number() < @growing + @picking)
  }

  Spell { ground: @ground, days: @days() }
}

pub fn Patch.conflicts_with(self, other: Patch) -> Bool {
  claim result == any spot: Spot { @spell().has(spot) and other.spell().has(spot) }

  // Sharing just the ground, or just the days, is never a conflict.
  claim if not @ground.overlaps(other.ground) { not result }
  claim if other.planted.day_number() >= @planted.day_number() + @growing + @picking { not result }

  proof space.overlap_is_a_shared_spot(@spell(), other.spell())
  @spell().overlaps(other.spell())
}

// A patch as it's saved, which only says which crop it has. That's either `crop` or `own_crop`,
// since the first is all that older gardens have.
pub data SavedPatch {
  key id: Int,
  crop: Staple?,
  own_crop: u32? = none,
  ground: Ground,
  spacing: Spacing,
  rows: Rows,
  planted: Date,
  growing: GrowingDays,
  picking: PickingDays,
}

pub fn Patch.saved(self) -> SavedPatch {
  (crop, own_crop): (Staple?, u32?) = match @crop.id {
    :staple(staple) => (staple, none)
    :own(number) => (none, number)
  }

  Patch { id, ground, spacing, rows, planted, growing, picking, .. } = self
  SavedPatch { id, crop, own_crop, ground, spacing, rows, planted, growing, picking }
}

// It's none if the patch's crop isn't one of these.
pub fn SavedPatch.loaded(self, crops: [Crop]) -> Patch? {
  wanted = match (@crop, @own_crop) {
    (some(staple), none) => CropId.staple(staple)
    (none, some(number)) => CropId.own(number)
    else => return none
  }

  crop = try crops.first_where(it => it.id == wanted)
  SavedPatch { id, ground, spacing, rows, planted, growing, picking, .. } = self
  Patch { id, crop, ground, spacing, rows, planted, growing, picking }
}
