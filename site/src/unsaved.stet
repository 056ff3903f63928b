// What was entered in a form and not yet saved. Each form that edits a draft keeps it whole with
// `drafts.Autosave`, which Stet only allows in the view that declares the draft. So each screen has
// its own `<form>`. One that both added and changed would store its drafts in another shape, and
// those that are on people's devices wouldn't match it.
import drafts
import json { Json }
import router
import ../../share/details { JobPlan, NoteDetails, WallDetails }

// What a form changes.
pub type Original = job(JobPlan) | note(NoteDetails) | wall(WallDetails)

Original is Json

// A draft has only the parts that were changed, and a figure means nothing beside another corner.
// So it's named for the value that it began from, and never goes back over any other. Keep the name
// in a var, or a change from elsewhere would empty the form while it's open.
pub fn draft_name(began_from: Original) -> Text { json.encode(began_from) }

// It resets the form that it's in, or the draft would be back when that next opens.
pub view CancelButton(to: Href) {
  <button
    type="button"
    on.click={
      form.reset()
      router.push(to)
    }
  >
    "Cancel"
  </button>
}

// This screen's drafts that began from some other value.
pub view SetAsideDrafts() {
  live on_this_screen = drafts.all.filter(draft => not drafts.on_other_screens().has(draft))

  if @on_this_screen.any(draft => not draft.has_form) {
    <p class="alert warning">
      "This has changed since you typed what's below, so the form has started afresh."
    </p>
  }
  <drafts.UnsavedDrafts/>
}
