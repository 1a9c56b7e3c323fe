import ./map/scenery { Scenery }

view Page() {
  <main><Scenery/></main>
}
