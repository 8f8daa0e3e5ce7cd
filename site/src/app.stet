import ./controls { Controls }
import ./hall { Hall }
import ./house
import ./stage { Stage }
import ./transcript { Transcript }

view Page() {
  <div class="page light">
    <header><h1>"The Parrot " <em>"Denies Everything"</em></h1></header>
    <main><House/></main>
  </div>
}

view House() {
  <div class="house">
    if house.now.scene.is_empty() { <Hall/> } else { <Stage/> }
    <Controls/>
    <Transcript/>
  </div>
}
