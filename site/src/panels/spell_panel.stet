// An empty spell, and the crops that are offered for it.
import icons { Icon }
import ../rules/offers { Obstacle, left_out_by, offers_for }
import ../rules/patch { Patch }
import ../rules/plants { plant_count }
import ../rules/space { Spell }
import ../state/calendar
import ../state/hand
import ../state/notebook
import ../state/shown_spells
import ../views/plant_art { CropIcon }
import ../views/words { date_text, day_text, days_text, plants_text, size_text }
import ./fields { PanelHeading }

pub view SpellPanel(spell: Spell) {
  live rest = shown_spells.from_this_week(spell)
  live offers = offers_for(@rest, notebook.saved, calendar.season)

  // Only these are tried again for a reason, since that's slow in a bed that's full of relatives.
  live unoffered = notebook.crops.filter(crop => not @offers.any(offer => offer.crop.id == crop.id))

  bed = notebook.saved.bed_under(spell.ground) else return

  <PanelHeading
    title="Free {days_text(spell.days)}"
    detail="{bed.name} · {size_text(spell.ground)}"
  >
    <Icon name={icons.sprout}/>
  </PanelHeading>
  <p>
    if @offers.is_empty() { "Nothing fits from " } else { "These fit from " }
    <strong>{day_text(@rest.days.start)}</strong> ". "
    if @rest != spell {
      <button class="link" on.click={calendar.show_day(spell.days.start)}>
        "Start from {day_text(spell.days.start)}"
      </button>
    }
  </p>
  <ul class="choices offers">
    for offer in @offers key offer.crop.id {
      <li><Offer offer={offer} is_part={offer.ground != spell.ground}/></li>
    }
  </ul>
  for obstacle in Obstacle.all {
    crops = left_out_by(obstacle, @unoffered, @rest, notebook.saved, calendar.season)
    if crops.is_empty() { continue }
    <p class="left-out">
      <strong>"{obstacle.label}: "</strong>"{crops.map(crop => crop.name()).join(", ")}."
    </p>
  }
}

view Offer(offer: Patch, is_part: Bool) {
  <button
    class="plain"
    aria-label="Plant {offer.crop.name()}"
    on.click={hand.apply(:put_patch(offer))}
  >
    <CropIcon picture={offer.crop.picture}/>
    <span>
      <strong>"{offer.crop.label}, {plants_text(plant_count(offer))}"</strong>
      <small>"Plant {date_text(offer.planted)}, pick {days_text(offer.harvest_days())}"</small>
      if is_part { <small>"On {size_text(offer.ground)} of it"</small> }
    </span>
  </button>
}
