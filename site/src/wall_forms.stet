// The owners' forms for a wall.
import calls
import editing { Draft }
import router
import widgets/dialog
import ../../share/details { WallDetails }
import ../../src/walls
import ./layout { Field, LengthField, Shell }
import ./rooms

view NewWallScreen() at "/walls/new" in Shell {
  var draft = Draft<WallDetails>.blank()

  <title>"Add a wall"</title>
  <h1>"Add a wall"</h1>
  <form
    class="card short-form"
    edits={edit @draft}
    key={1}
    on.submit={
      id = await Server.walls.add(form)
      router.push("/walls/{id}")
    }
  >
    <WallFields wall={edit @draft}/>
    <footer>
      <button type="button" on.click={router.push("/")}>"Cancel"</button>
      <button class="primary">"Add the wall"</button>
    </footer>
  </form>
}

view EditWallScreen(id: Text) at "/walls/{id}/edit" in Shell {
  live wall = await Server.walls.one(id)
  live decision = calls.deciding_on(@wall)
  var draft = Draft.of(@wall.details)

  action remove() {
    skip if running

    if await dialog.confirm("Remove this wall?", accept: "Remove it", is_destructive: true) {
      await Server.walls.remove(@decision.seen)
      router.push("/")
    }
  }

  <title>"Change a wall"</title>
  <h1>"Change a wall"</h1>
  <form
    class="card short-form"
    edits={edit @draft}
    key={id}
    on.submit={
      await Server.walls.change(id, form)
      router.push("/walls/{id}")
    }
  >
    <WallFields wall={edit @draft}/>
    <p class="alert">
      "Each note and job keeps its distance from the corner that it was measured from. If you change the size or a room, workers have to acknowledge their notes again."
    </p>
    <footer>
      <button type="button" class="ghost" on.click={remove()}>"Remove the wall"</button>
      <button type="button" on.click={router.push("/walls/{id}")}>"Cancel"</button>
      <button class="primary">"Save"</button>
    </footer>
  </form>
}

view WallFields(edit wall: Draft<WallDetails>) {
  live all_walls = Server.walls.list()

  <Field label="Name" value={edit @wall.name} placeholder="Chimney wall" required/>
  <div class="pair">
    <Field label="Room on one side" value={edit @wall.front_room} list="rooms" required/>
    <Field
      label="Room on the other"
      value={edit @wall.back_room}
      list="rooms"
      placeholder="Or “Outside”"
      required
    />
    <LengthField label="Width" value={edit @wall.size.width}/>
    <LengthField label="Height" value={edit @wall.size.height}/>
  </div>
  <p class="byline">
    "Measure from corner to corner, with care. The size is how a spot in one room is found in the other, so both sides must share the same ends and floor."
  </p>
  <Field
    label="Built of (optional)"
    value={edit @wall.construction}
    placeholder="Lath and plaster on oak studs"
  />
  <datalist id="rooms">
    for name in rooms.names(@all_walls else []) key name { <option value={name}></option> }
  </datalist>
}
