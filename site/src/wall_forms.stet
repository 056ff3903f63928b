// The owners' forms for a wall.
import editing { Draft }
import router
import ../../share/details { WallDetails }
import ../../src/walls
import ./layout { Field, LengthField, Shell }
import ./rooms

view NewWallScreen() at "/walls/new" in Shell {
  var draft = Draft<WallDetails>.blank()

  <title>"Add a wall"</title>
  <h1>"Add a wall"</h1>
  <form
    class="card short-form"
    edits={edit @draft}
    key={1}
    on.submit={
      id = await Server.walls.add(form)
      router.push("/walls/{id}")
    }
  >
    <WallFields wall={edit @draft}/>
    <footer>
      <button type="button" on.click={router.push("/")}>"Cancel"</button>
      <button class="primary">"Add the wall"</button>
    </footer>
  </form>
}

view WallFields(edit wall: Draft<WallDetails>) {
  live all_walls = Server.walls.list()

  <Field label="Name" value={edit @wall.name} placeholder="Chimney wall" required/>
  <div class="pair">
    <Field label="Room on one side" value={edit @wall.front_room} list="rooms" required/>
    <Field
      label="Room on the other"
      value={edit @wall.back_room}
      list="rooms"
      placeholder="Or “Outside”"
      required
    />
    <LengthField label="Width" value={edit @wall.size.width}/>
    <LengthField label="Height" value={edit @wall.size.height}/>
  </div>
  <p class="byline">
    "Measure from corner to corner, with care. The size is how a spot in one room is found in the other, so both sides must share the same ends and floor."
  </p>
  <Field
    label="Built of (optional)"
    value={edit @wall.construction}
    placeholder="Lath and plaster on oak studs"
  />
  <datalist id="rooms">
    for name in rooms.names(@all_walls else []) key name { <option value={name}></option> }
  </datalist>
}
