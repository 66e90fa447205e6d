// How many plants of each crop to raise, and when to start them.
import time { Date }
import ./crops { Crop }
import ./garden { Garden }
import ./patch { Patch }
import ./plants { plant_count }

pub data Tally { key crop: Crop, plants: Int }

// `plants_in` claims that a patch is drawn with exactly `plant_count` plants.
spec fn plants_drawn(crop: Crop, patches: [Patch]) -> Int {
  patches.filter(patch => patch.crop == crop).sum(plant_count)
}

fn count_of(crop: Crop, patches: [Patch]) -> Int {
  claim result == plants_drawn(crop, patches)

  var count = 0
  for patch in patches {
    if patch.crop == crop { count += plant_count(patch) }
  }

  count
}

// `crops` are the garden's, in the order to list them.
pub fn seedling_counts(patches: [Patch], crops: [Crop]) -> List<Tally> {
  claim every tally in result { tally.plants == plants_drawn(tally.crop, patches) }

  // Each crop that has a patch is listed once, and no other is.
  claim result.map(tally => tally.crop)
    == crops.filter(crop => patches.any(patch => patch.crop == crop))

  grown = crops.filter(crop => patches.any(patch => patch.crop == crop))
  grown.map(crop => Tally { crop, plants: count_of(crop, patches) })
}

// Whatever a gardener does to their crops, none that's planted is left off the list or split in
// two.
pub proof fn no_patch_goes_uncounted(garden: Garden, patches: [Patch], patch: Patch) {
  require garden.patches.has(patch) and patches.has(patch)
  claim if seedling_counts(patches, garden.catalog.crops) returns tallies {
    (any tally in tallies { tally.crop == patch.crop })
      and (every other in garden.patches {
        other.crop.id != patch.crop.id or other.crop == patch.crop
      })
  }
}

pub type Work = sow_indoors | plant_out | start_outdoors
pub data Job { date: Date, work: Work, patch: Patch }

// The sowing and planting that the patches need, in order of date.
pub fn jobs_for(patches: [Patch]) -> List<Job> {
  // Each patch gets each job that it needs, once, and there are no others.
  claim every patch: Patch {
    every work: Work {
      result.count(job => job.patch == patch and job.work == work)
        == if needs(patch.crop, work) { patches.count(it => it == patch) } else { 0 }
    }
  }

  claim every job in result {
    weeks_ahead = if job.work == :sow_indoors { job.patch.crop.indoors } else { 0 }
    job.date.day_number() + 7 * weeks_ahead == job.patch.planted.day_number()
  }

  claim every i in 1..result.size { result[i - 1].date <= result[i].date }

  var jobs = List<Job>()
  for patch in patches {
    if patch.crop.indoors == 0 {
      jobs.push(Job { date: patch.planted, work: :start_outdoors, patch })
    } else {
      sown = Date.from_day_number(patch.planted.day_number() - 7 * patch.crop.indoors)
      jobs.push(Job { date: sown, work: :sow_indoors, patch })
      jobs.push(Job { date: patch.planted, work: :plant_out, patch })
    }
  }

  jobs.sorted_by(job => job.date)
}

spec fn needs(crop: Crop, work: Work) -> Bool {
  match work {
    :sow_indoors | :plant_out => crop.indoors > 0
    :start_outdoors => crop.indoors == 0
  }
}
