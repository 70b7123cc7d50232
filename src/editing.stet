// Gets the desired state from the administrator, by way of their editor.
import io
import user
import ./listing
import ./model { State }

pub type Failure =
  | no_editor
  | editor_failed(draft: Path?)
  | file_failed(io.Error)
  | rejected(listing.Problem)

pub fn Failure.message(self) -> Text {
  match self {
    :no_editor => "set VISUAL or EDITOR to your editor"
    :editor_failed(none) => "the editor failed, so there are no steps"
    :editor_failed(some(draft)) =>
      "the editor failed, so there are no steps. Your list is in {draft}"
    :file_failed(error) => "the list couldn't be edited: {error}"
    :rejected(problem) => "your list: {problem.message()}"
  }
}

pub fn ask_for_desired(snapshot: State) -> State {
  claim if succeeds {
    model.is_sound(SpecMap.of(result)) and model.have_same_mounts(snapshot, result)
  }

  text = listing.format_editable(snapshot)
  io.print_error(text.trim_end())
  listing.parse_desired(run_editor(text), snapshot) catch listing.Problem(problem) {
    fail Failure.rejected(problem)
  }
}

fn run_editor(text: Str) -> Text {
  outcome = user.any_editor(text, io.temp_folder(), ".mounts") catch e {
    fail Failure.file_failed(e)
  }

  match outcome {
    :saved(edited) => edited
    :no_editor => fail Failure.no_editor
    :failed(_) => fail Failure.editor_failed(none)
    :draft_left(draft, _) => fail Failure.editor_failed(draft)
  }
}
