// The owners' forms for a wall.
import calls { CallError, Edit }
import drafts
import editing { Draft }
import router
import widgets/dialog
import ../../share/details { WallDetails, unconfirmed_wall }
import ../../src/walls { Wall }
import ./layout { Field, LengthField, Shell }
import ./rooms
import ./unsaved { CancelButton }
import ./words

view NewWallScreen() at "/walls/new" in Shell {
  var draft = Draft<WallDetails>.blank()

  // Returns its id, or none if the owner went back.
  fn add(details: WallDetails) -> Text? {
    await with_confirmation(details, others => await Server.walls.add(details, others))
  }

  <title>"Add a wall"</title>
  <h1>"Add a wall"</h1>
  <form
    class="card short-form"
    edits={edit @draft}
    key={1}
    on.submit={
      id = await add(form) else return
      form.reset()
      router.push("/walls/{id}")
    }
  >
    <drafts.Autosave name="new"/>
    <WallFields wall={edit @draft}/>
    <footer>
      <CancelButton to="/"/>
      <button class="primary">"Add the wall"</button>
    </footer>
  </form>
}

view EditWallScreen(id: Text) at "/walls/{id}/edit" in Shell {
  live wall = await Server.walls.one(id)
  live decision = calls.deciding_on(@wall)
  var draft = Draft.of(@wall.details)
  var draft_name = unsaved.draft_name(:wall(@wall.details))

  fn save(change: Edit<WallDetails>) {
    details = @draft.value() else return
    await with_confirmation(details, others => await Server.walls.change(id, change, others))
      else return
    router.push("/walls/{id}")
  }

  action remove() {
    skip if running

    if await dialog.confirm("Remove this wall?", accept: "Remove it", is_destructive: true) {
      await Server.walls.remove(@decision.seen)
      router.push("/")
    }
  }

  <title>"Change a wall"</title>
  <h1>"Change a wall"</h1>
  <form class="card short-form" edits={edit @draft} key={id} on.submit={await save(form)}>
    <drafts.Autosave name={@draft_name}/>
    <WallFields wall={edit @draft}/>
    <p class="alert">
      "Each note and job keeps its distance from the corner that it was measured from, and each note its depth from that side. If you change the size, the thickness or a room, workers have to acknowledge their notes again, and go-aheads lapse."
    </p>
    <footer>
      <button type="button" class="ghost" on.click={remove()}>"Remove the wall"</button>
      <CancelButton to="/walls/{id}"/>
      <button class="primary">"Save"</button>
    </footer>
  </form>
}

// Saves a wall, first confirming any others that lie between its rooms. It returns what `save`
// does, or none if the owner went back.
fn with_confirmation<T: Owned>(
  details: WallDetails,
  save: fn(List<Wall>) -> T fails CallError,
) -> T? {
  var different_from = List<Wall>()
  loop {
    saved = await save(different_from) catch refusal {
      different_from = await ask_if_different(refusal, details) else return none
      continue
    }

    return saved
  }
}

// If a save was refused for the walls that are already between its rooms, this shows them. It
// returns them if the owner says that theirs is different, and passes any other refusal on.
fn ask_if_different(refusal: CallError, details: WallDetails) -> List<Wall>? {
  if refusal.code != unconfirmed_wall { fail refusal }
  others = (await Server.walls.list()).filter(other => other.details.has_same_rooms(details))
  if others.is_empty() { fail refusal }  // They've just gone, so the next press will work.

  listed = others.map(other => "“{other.details.name}”, {words.size(other.details.size)}")
  is_different = await dialog.confirm(
    "Is this a different wall?",
    detail: "Already between {details.front_room} and {details.back_room}:\n{listed.join("\n")}\n\nIf one wall is listed twice, the notes on one won't warn a job on the other.",
    accept: "It's a different wall",
    decline: "Go back",
    is_destructive: true,
  )

  if is_different { others } else { none }
}

view WallFields(edit wall: Draft<WallDetails>) {
  live all_walls = Server.walls.list()

  <Field label="Name" value={edit @wall.name} placeholder="Chimney wall" required/>
  <div class="pair">
    <Field label="Room on one side" value={edit @wall.front_room} list="rooms" required/>
    <Field
      label="Room on the other"
      value={edit @wall.back_room}
      list="rooms"
      placeholder="Or “Outside”"
      required
    />
    <LengthField label="Width" value={edit @wall.size.width}/>
    <LengthField label="Height" value={edit @wall.size.height}/>
    <LengthField label="Thickness" is_optional={true} value={edit @wall.size.thickness}/>
  </div>
  <p class="byline">
    "Measure from corner to corner, with care. The size is how a spot in one room is found in the other, so both sides must share the same ends and floor."
  </p>
  <Field
    label="Built of (optional)"
    value={edit @wall.construction}
    placeholder="Lath and plaster on oak studs"
  />
  <datalist id="rooms">
    for name in rooms.listed(@all_walls else []) key name { <option value={name}></option> }
  </datalist>
}
