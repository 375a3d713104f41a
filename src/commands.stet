// The first step of each command, which a connection takes in the order that it read them. So a
// tree has every upload that was sent before it was opened, and none that was sent after.
import json { Json }
import shared_state
import ./batches { Batch }
import ./effort { check_memory, compute, contained }
import ./handles { Handle }
import ./jobs { Work }
import ./open_trees { Trees }
import ./outbox { Replies }
import ./profiles { Hidden }
import ./protocol { Calls, Command, Done, Expand, Functions, ok_line, Open, Upload }
import ./refusal { Refusal }
import ./reports { Page, Place }
import ./runs { Runs, State, Summary }
import ./trees { Direction, Focus }
import ./views { View }

pub type Outcome = reply(Text) | later(Work)

data RunList is Json { runs: List<Summary> }

pub fn start(id: Int, command: Command) -> Outcome {
  claim never uses State.add except [upload]
  claim upload.calls.size == Int(command is :upload(_))
  claim if command is :upload(_) { succeeds == (upload returned _) }

  match command {
    :upload(request) => :reply(ok_line(id, upload(request)))
    :runs => {
      :reply(ok_line(id, RunList { runs: shared_state.read(Runs, state => state.summaries()) }))
    }
    :delete(request) => {
      shared_state.change(Runs, (state, _) => state.delete(request.run))
      :reply(ok_line(id, Done {}))
    }
    :open(request) => :later(open(request))
    :expand(Expand { handle, offset, limit }) =>
      :later(:expand(resolve(handle), Page(offset, limit)))
    :functions(Functions { tree, offset, limit }) =>
      :later(:functions(tree, Trees.get(tree), Page(offset, limit)))
    :callers(request) => :later(focus(request, :callers))
    :callees(request) => :later(focus(request, :callees))
    :paths(request) => :later(:rank(resolve(request.handle), :samples, request.limit))
    :search(request) => {
      :later(:rank(resolve_compared(request.handle, "a search"), :growth, request.limit))
    }
    :causes(request) => {
      :later(:blame(resolve_compared(request.handle, "finding causes"), request.limit))
    }
    :close(request) => {
      Trees.close(request.tree)
      :reply(ok_line(id, Done {}))
    }
    :cancel(target) => {
      Replies.cancel(target.request)
      :reply(ok_line(id, Done {}))
    }
  }
}

fn upload(request: Upload) -> Summary {
  // **Uploads.** It's reported as counted exactly when its one change was committed.
  claim shared_state.change.calls.size <= 1
  claim succeeds == (shared_state.change returned _)
  claim before State.add(_, name, added, key) {
    name == request.run and added.holds(request.samples) and key == request.key
  }

  claim if succeeds { State.add returned _ }

  // A repeat is told so even if its samples are too many for a batch. `add` checks again, since
  // another connection may use the key in the meantime.
  shared_state.read(Runs, state => state.check_key(request.run, request.key))
  batch = contained(() => compute(() => Frozen.of(Batch(request.samples))))
  check_memory()
  shared_state.change(Runs, (state, _) => state.add(request.run, batch, request.key))
}

// A view can be large, since it lists every upload, and each name that's changed or hidden. In a
// Frozen, it reaches its job without being copied.
fn open(request: Open) -> Work { :open(contained(() => Frozen.of(view_for(request)))) }

fn view_for(request: Open) -> View {
  (run, baseline) = shared_state.read(
    Runs,
    state => (
      state.snapshot(request.run),
      if request.baseline is some(name) { state.snapshot(name) } else { [] },
    ),
  )

  hidden = Hidden { names: request.hide, prefixes: request.hide_prefixes }
  View { run, baseline, renames: request.rename, hidden, folds: request.fold }
}

fn focus(request: Calls, direction: Direction) -> Work {
  source = Trees.get(request.tree)
  function = source.profile.find_function(request.function)
    else fail Refusal(:unknown_function, "that function is hidden, or has no samples")
  :focus(source, Focus { function, direction })
}

fn resolve(text: Str) -> Place {
  unknown = Refusal(:unknown_handle, "no node has that handle")
  handle = Handle.parse(text) else fail unknown
  Place.find(Trees.get(handle.tree), handle) else fail unknown
}

fn resolve_compared(text: Str, purpose: Str) -> Place {
  place = resolve(text)
  if not place.tree.profile.has_baseline() {
    fail Refusal(:no_baseline, "{purpose} needs a tree that was opened with a baseline")
  }

  place
}
