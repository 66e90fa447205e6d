import widgets/toasts
import widgets/tooltips
import ./views/header { Header }
import ./views/map { GardenMap }
import ./views/plant_art { PlantArt }
import ./views/timeline { Timeline }
import ./views/toolbox { Toolbox }

view Page() {
  <div class="app">
    <PlantArt/>
    <Header/>
    <main class="plan">
      <Toolbox/>
      <GardenMap/>
      <Timeline/>
    </main>
    <toasts.ToastList/>
    <tooltips.Tooltips/>
  </div>
}
