import ./views/map { IslandMap, Nameplate }

view Page() {
  <main class="light">
    <IslandMap>
      view marker(district) { <Nameplate district={district}/> }
    </IslandMap>
  </main>
}
