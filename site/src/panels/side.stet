// The panel beside the map, which is about whatever the gardener has picked up.
import ../state/hand
import ./bed_panel { BedPanel, SpadePanel }
import ./patch_panel { PatchPanel }
import ./season_panel { SeasonPanel }
import ./seeds_panel { SeedsPanel }
import ./spell_panel { SpellPanel }

pub view SidePanel() {
  <aside class="panel" aria-label="Details" tabindex="-1">
    if hand.chosen_patch is some(patch) {
      <PatchPanel key={patch.id} patch={patch}/>
    } else if hand.chosen_bed is some(bed) {
      <BedPanel key={bed.id} bed={bed}/>
    } else if hand.chosen_spell is some(spell) {
      <SpellPanel spell={spell}/>
    } else if hand.chosen_crop is some(crop) {
      <SeedsPanel crop={crop}/>
    } else if hand.choice == :spade {
      <SpadePanel/>
    } else {
      <SeasonPanel/>
    }
  </aside>
}
