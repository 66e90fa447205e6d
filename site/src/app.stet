import widgets/dialog
import widgets/toasts
import widgets/tooltips
import ./panels/side { SidePanel }
import ./state/commands
import ./views/header { Header }
import ./views/map { GardenMap }
import ./views/plant_art { PlantArt }
import ./views/timeline { Timeline }
import ./views/toolbox { Toolbox }

view Page() {
  <div class="app" on.keydown={commands.press(event)}>
    <PlantArt/>
    <Header/>
    <main class="plan">
      <Toolbox/>
      <GardenMap/>
      <Timeline/>
      <SidePanel/>
    </main>
    <dialog.ConfirmDialog/>
    <toasts.ToastList/>
    <tooltips.Tooltips/>
  </div>
}
