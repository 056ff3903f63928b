// Recording a note, and changing one.
import drafts
import editing { Draft }
import router
import ../../share/details { Kind, NoteDetails, WallDetails }
import ../../share/geometry { Face }
import ../../src/notes { Note }
import ../../src/walls
import ./drawing { Drawing, Legend, Mark, Viewpoint }
import ./layout { Field, Shell }
import ./measuring { DepthFields, PlaceFields, Sketchpad }
import ./unsaved { CancelButton }

view NewNoteScreen(id: Text, side: Face = :front) at "/walls/{id}/notes/new" in Shell {
  live wall = await Server.walls.one(id)
  live others = await Server.notes.on_wall(id)
  var draft = Draft<NoteDetails>.blank().preset((edit new) => {
    new.kind.set(:pipe)
    new.place.face.set(side)
    new.place.corner.set(:bottom_left)
  })

  <title>"Record a note"</title>
  <hgroup><h1>"Record a note"</h1><p>{@wall.details.name}</p></hgroup>
  <form
    class="workbench"
    edits={edit @draft}
    key={id}
    on.submit={
      face = measuring.chosen_face(@draft.place)
      _ = await Server.notes.add(id, form)
      router.push("/walls/{id}?side={face.name}")
    }
  >
    <drafts.Autosave name="new"/>
    <NoteFields wall={@wall.details} others={@others} number={@others.size + 1} note={edit @draft}>
      <button class="primary">"Pin it to the wall"</button>
      <CancelButton to="/walls/{id}?side={side.name}"/>
    </NoteFields>
  </form>
}

view EditNoteScreen(id: Text) at "/notes/{id}/edit" in Shell {
  live found = await Server.notes.in_context(id)
  var draft = Draft.of(@found.note.details)
  var draft_name = unsaved.draft_name(:note(@found.note.details))

  <title>"Change a note"</title>
  <hgroup>
    <h1>"Change a note"</h1>
    <p>
      "Anyone who is drilling nearby will have to acknowledge it again, and its go-aheads lapse."
    </p>
  </hgroup>
  <form
    class="workbench"
    edits={edit @draft}
    key={id}
    on.submit={
      await Server.notes.change(id, form)
      router.push("/notes/{id}")
    }
  >
    <drafts.Autosave name={@draft_name}/>
    <NoteFields
      wall={@found.wall}
      others={@found.others}
      number={@found.note.number}
      note={edit @draft}
    >
      <button class="primary">"Save"</button>
      <CancelButton to="/notes/{id}"/>
    </NoteFields>
  </form>
}

// The children are the form's buttons.
view NoteFields(
  wall: WallDetails,
  others: List<Note>,
  number: Int,
  edit note: Draft<NoteDetails>,
  children: view(),
) {
  live face = measuring.chosen_face(@note.place)

  <div class="board">
    <Viewpoint wall={wall} face={@face}/>
    <Drawing wall={wall} face={@face} marks={preview(others, number, @note)}>
      <Sketchpad size={wall.size} place={edit @note.place}/>
    </Drawing>
    <Legend/>
  </div>
  <div class="stack">
    <div class="pair">
      <label>
        "Kind"
        <select value={edit @note.kind}>
          for kind in Kind.all key kind { <option value={kind.name}>{kind.label}</option> }
        </select>
      </label>
      <Field label="What is it?" value={edit @note.title} placeholder="Cold feed" required/>
    </div>
    <PlaceFields wall={wall} place={edit @note.place}/>
    <DepthFields wall={wall} face={@face} depth={edit @note.depth}/>
    <div>
      <label>
        "What should the next person know?"
        <textarea
          value={edit @note.remarks}
          placeholder="What it carries, where to shut it off…"
        ></textarea>
      </label>
    </div>
    <div class="row">children()</div>
  </div>
}

// The note as it's being typed, among the wall's others.
fn preview(others: [Note], number: Int, note: Draft<NoteDetails>) -> List<Mark> {
  var marks = drawing.backdrop(others)
  if note.place.value() is some(place) {
    marks.push(Mark { number, kind: note.kind.value() else :pipe, place })
  }

  marks
}
