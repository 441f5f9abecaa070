// The steps that Undo and Redo go through, as a plain value.
import extra/undo
import ./workspace { Scope, Workspace }

const max_steps = 100

// `summary` tells the clerk what was done.
pub data Step { summary: Text, scope: Scope }

// How things stood between two steps. `made_by` is none for the page as it was opened.
data Version { workspace: Workspace, made_by: Step? }

// A slider's drag joins the steps only when it ends, since it may come back to its `start`.
data Drag { step: Step, before: Workspace, start: Workspace }

// `latest` is the step that made things as they are now, but for a drag that hasn't ended.
pub type History { versions: undo.History<Version>, latest: Step? = none, drag: Drag? = none }

pub fn History.new() -> History {
  History { versions: undo.History<Version>.new(max_steps: max_steps) }
}

pub fn History.can_undo(self) -> Bool { @drag is not none or @versions.can_undo() }

pub fn History.can_redo(self) -> Bool { @drag is none and @versions.can_redo() }

pub fn History.record(edit self, step: Step, take before: Workspace) {
  @end_drag()
  @versions.record(Version { workspace: before, made_by: @latest })
  @latest = step
}

pub fn History.is_dragging(self, step: Step) -> Bool { @drag?.step == step }

// `start` has to look like `before`. It's what each later move is compared with.
pub fn History.begin_drag(edit self, step: Step, take before: Workspace, take start: Workspace) {
  @end_drag()
  @drag = Drag { step, before, start }
}

pub fn History.move_drag(edit self, now: Workspace) {
  if @drag is some(drag) and now.looks_like(drag.start, drag.step.scope) { @drag = none }
}

pub fn History.end_drag(edit self) {
  ended = @drag.take() else return
  @versions.record(Version { workspace: ended.before, made_by: @latest })
  @latest = ended.step
}

// Returns the step to take back, and how things stood before it.
pub fn History.undo(edit self, take now: Workspace) -> (Step, Workspace)? {
  @end_drag()
  step = copy try @latest
  var version = Version { workspace: now, made_by: step }
  if not @versions.undo(edit version) { return none }
  @latest = version.made_by
  (step, version.workspace)
}

// Returns the step to take again, and how things stood after it.
pub fn History.redo(edit self, take now: Workspace) -> (Step, Workspace)? {
  @end_drag()
  var version = Version { workspace: now, made_by: @latest }
  if not @versions.redo(edit version) { return none }
  @latest = version.made_by
  (version.made_by else panic("no step made this version"), version.workspace)
}
