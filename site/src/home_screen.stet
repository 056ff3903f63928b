// The first screen, which has every wall of the house.
import ../../src/walls
import ./layout { Shell }

view HomeScreen() at "/" in Shell {
  live all_walls = await Server.walls.list()

  <h1>"Walls"</h1>
  <ul class="wall-cards">
    for wall in @all_walls {
      <li class="card wall-card"><h3>{wall.details.name}</h3></li>
    }
  </ul>
}
