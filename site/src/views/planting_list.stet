// What the plan comes to: how many plants to raise, and when each job is due.
import fields
import icons { Icon }
import locale
import time { Date }
import extra/data_table { column }
import ../rules/patch { Patch }
import ../rules/plants { plant_count }
import ../rules/seedlings { Job, Tally, jobs_for, seedling_counts }
import ../state/calendar
import ../state/notebook
import ../state/review
import ./plant_art { CropIcon }
import ./words { date_text, plants_text }

data Line {
  id: Int,
  crop: Text,
  bed: Text,
  plants: Int,
  spacing: Int,
  rows: Text,
  planted: Date,
  first_harvest: Date,
  last_harvest: Date,
}

Line is fields.Fields

live patches = notebook.saved.planted_in(calendar.season.year)

fn bed_name(patch: Patch) -> Text {
  notebook.saved.bed_under(patch.ground)?.name else panic("a patch is outside the beds")
}

fn line_for(patch: Patch) -> Line {
  Line {
    id: patch.id,
    crop: patch.crop.label,
    bed: bed_name(patch),
    plants: plant_count(patch),
    spacing: patch.spacing,
    rows: patch.rows.label,
    planted: patch.planted,
    first_harvest: Date.from_day_number(patch.mature_day()),
    last_harvest: Date.from_day_number(patch.days().end - 1),
  }
}

pub view PlantingList() {
  live tallies = seedling_counts(@patches, notebook.crops)
  live total = @tallies.sum(tally => tally.plants)

  <header>
    <hgroup>
      <h2>"Planting list for {calendar.season.year}"</h2>
      <p>
        "{plants_text(@total)} in {@patches.size.with_noun("patch", "patches")}, with no spares added."
      </p>
    </hgroup>
    <button on.click={Window.print()}><Icon name={icons.printer}/>"Print"</button>
  </header>
  if not review.warnings.is_empty() {
    <p class="alert warning">
      "The plan still has {review.warnings.size.with_noun("thing", "things")} to look at."
    </p>
  }
  if @patches.is_empty() {
    <p class="empty">
      "Nothing is planted this year. Draw some patches on the plan, and they'll be counted here."
    </p>
  } else {
    <Counts title="Seedlings to raise or buy" tallies={@tallies.filter(it => it.crop.indoors > 0)}/>
    <Counts
      title="Plants to start in the ground"
      tallies={@tallies.filter(it => it.crop.indoors == 0)}
    />
    <Diary/>
    <PatchTable/>
  }
}

view Counts(title: Str, tallies: [Tally]) {
  if tallies.is_empty() { return }
  <section aria-label={title}>
    <h3>{title}</h3>
    <ul class="counts">
      for tally in tallies {
        <li class="family-{tally.crop.family.name}">
          <CropIcon picture={tally.crop.picture}/>
          <strong>{tally.plants.with_commas()}</strong>
          " {tally.crop.label}"
        </li>
      }
    </ul>
  </section>
}

view Diary() {
  live jobs = jobs_for(@patches)
  live months = Set.of(@jobs.map(job => job.date.with_day(1)))

  <section>
    <h3>"Month by month"</h3>
    <div class="diary">
      for month in @months key month {
        <article>
          <h4>{locale.date(month, style: :month_and_year)}</h4>
          <ol>
            for index, job in @jobs.filter(job => job.date.with_day(1) == month) key index {
              <JobLine job={job}/>
            }
          </ol>
        </article>
      }
    </div>
  </section>
}

view JobLine(job: Job) {
  crop = job.patch.crop.name()

  <li>
    // The month's heading gives the year.
    <time datetime="{job.date}">{locale.date(job.date, style: :month_and_day)}</time>
    <div>
      match job.work {
        :sow_indoors => "Sow {crop} indoors"
        :plant_out => "Plant out {crop}"
        :start_outdoors => "Start {crop} outdoors"
      }
      <small>"{plants_text(plant_count(job.patch))} · {bed_name(job.patch)}"</small>
    </div>
  </li>
}

view PatchTable() {
  live columns = [
    column("crop", "Crop"), column("bed", "Bed"), column("plants", "Plants"),
    column("spacing", "Spacing"), column("rows", "Rows"), column("planted", "Plant"),
    column("first_harvest", "First harvest"), column("last_harvest", "Last harvest"),
  ]
  live table = data_table.table(
    @patches.map(line_for),
    line => "{line.id}",
    @columns,
    default_sort: "planted",
    is_paged: false,
  )

  <section>
    <h3>"Patch by patch"</h3>
    <data_table.Table table={@table} label="Patches">
      view cell(line, field) {
        match field {
          "spacing" => "{line.spacing} cm"
          "planted" => "{date_text(line.planted)}"
          "first_harvest" => "{date_text(line.first_harvest)}"
          "last_harvest" => "{date_text(line.last_harvest)}"
          else => "{@table.cell_text(line, field)}"
        }
      }
    </data_table.Table>
  </section>
}
