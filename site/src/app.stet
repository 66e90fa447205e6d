import ./views/header { Header }
import ./views/map { GardenMap }
import ./views/plant_art { PlantArt }
import ./views/timeline { Timeline }

view Page() {
  <div class="app">
    <PlantArt/>
    <Header/>
    <main class="plan">
      <GardenMap/>
      <Timeline/>
    </main>
  </div>
}
