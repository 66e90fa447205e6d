import ./crops { usual_crops }
import ./samples { date, garlic, pumpkins, square_meter }

test "a crop's patches are added together, each by its own spacing and rows" {
  patches = [
    square_meter(1, :tomatoes, 0, "2027-05-10"),
    square_meter(2, :lettuce, 100, "2027-04-01"),
    Patch { ..square_meter(3, :lettuce, 200, "2027-08-01"), spacing: 20, rows: :staggered },
  ]
  expect seedling_counts(patches, usual_crops)
    == [Tally { crop: Crop(:lettuce), plants: 16 + 23 }, Tally { crop: Crop(:tomatoes), plants: 4 }]
}

test "a gardener's crop is counted apart from the one that it started from, and after it" {
  patches = [
    Patch { ..square_meter(1, :onions, 0, "2027-05-10"), crop: garlic },
    square_meter(2, :onions, 100, "2027-04-01"),
  ]
  expect seedling_counts(patches, usual_crops + [pumpkins, garlic])
    == [Tally { crop: Crop(:onions), plants: 100 }, Tally { crop: garlic, plants: 100 }]
}

test "tomatoes are sown indoors six weeks ahead, and beans aren't" {
  patches = [
    square_meter(1, :tomatoes, 0, "2027-05-10"),
    square_meter(2, :beans, 100, "2027-05-03"),
  ]
  expect jobs_for(patches).map(job => (job.date, job.work, job.patch.id)) == [
    (date("2027-03-29"), :sow_indoors, 1), (date("2027-05-03"), :start_outdoors, 2),
    (date("2027-05-10"), :plant_out, 1),
  ]
}
