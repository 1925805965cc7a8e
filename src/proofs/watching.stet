// Joins what's proved of edits to what's proved of tables. The server never calls this. It stands
// for any order in which people may edit, old edits may be forgotten, and a watcher may catch up.
import ../commands
import ../protocol { Command }
import ../state { State }
import ../summaries { Summary }
import ../views { View }

pub type Event = command(Text, Command) | forget(Int) | advance

pub fn watch(edit state: State, view: View, max_bytes: Size, events: [Event]) -> Summary {
  // However far behind the watcher has been, once it catches up its table is the budget's.
  claim if succeeds and result.revision == state.revision { result.is_table_of(state) }

  var summary = Summary(state, view, max_bytes)
  spec first = state.revision
  spec var history: [State] = [state]
  for event in events {
    invariant is_history(history, first, state)
    invariant first <= summary.revision <= state.revision
      and summary.is_table_of(history[summary.revision - first])

    match event {
      :command(editor, command) => {
        spec revision = state.revision
        _ = commands.run(edit state, editor, command) catch _ {}
        spec history = if state.revision == revision { history } else { history + [state] }
      }
      :forget(last) => {
        state.forget_through(last)
        spec history = history[..history.size - 1] + [state]
      }
      :advance => if summary.revision < state.revision { _ = summary.advance(state, max_bytes) }
    }
  }

  summary
}

// Whether `history` has the budget at each revision from `first` on, and the edits that `now`
// remembers lead from one to the next.
spec fn is_history(history: [State], first: Int, now: State) -> Bool {
  history.size == now.revision - first + 1
    and history.size > 0
    and identical(history[history.size - 1], now)
    and (every at, state in history { state.revision == first + at })
    and every at in 1..history.size {
      if now.recent_edits.row(first + at) is some(next) {
        next.leads(history[at - 1], history[at])
      } else {
        true
      }
    }
}
