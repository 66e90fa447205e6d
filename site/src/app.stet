import widgets/dialog
import widgets/tabs
import widgets/toasts
import widgets/tooltips
import ./panels/side { SidePanel }
import ./state/commands
import ./state/hand
import ./views/header { Header }
import ./views/map { GardenMap }
import ./views/plant_art { PlantArt }
import ./views/planting_list { PlantingList }
import ./views/timeline { Timeline }
import ./views/toolbox { Toolbox }

table Sheet | label: Str {
  plan      | "Plan"
  list      | "Seedlings & dates"
}

var sheet = Sheet.plan

// Whatever was chosen is put down, so that the plan comes back with the season's warnings showing.
fn turn_to(next: Sheet) {
  hand.choose(:nothing)
  @sheet = next
}

view Page() {
  <div class="app" on.keydown={commands.press(event, @sheet == :plan)}>
    <PlantArt/>
    <Header>
      <tabs.Tabs
        id="sheets"
        aria-label="Sheets"
        items={Sheet.all}
        selected={@sheet}
        on.select={turn_to(value)}
      >
        view label(item) { {item.label} }
      </tabs.Tabs>
    </Header>
    <main>
      <tabs.Panel id="sheets" class="{@sheet.name}-sheet">
        match @sheet {
          :plan => {
            <Toolbox/>
            <GardenMap/>
            <Timeline/>
            <SidePanel/>
          }
          :list => <PlantingList/>
        }
      </tabs.Panel>
    </main>
    <dialog.ConfirmDialog/>
    <toasts.ToastList/>
    <tooltips.Tooltips/>
  </div>
}
