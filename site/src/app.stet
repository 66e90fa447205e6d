import ./views/map { GardenMap }
import ./views/plant_art { CropIcon, PlantArt }

view Page() {
  <div class="app">
    <PlantArt/>
    <header class="top">
      <h1><CropIcon crop={:cabbage}/>"Vegetable Beds " <em>"through summer"</em></h1>
    </header>
    <main class="plan">
      <GardenMap/>
    </main>
  </div>
}
