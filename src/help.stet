// The dialog that explains the picture and the keys.
import extra/term_ui as ui
import ./app { App }
import ./quit

const explanation = """
  Bars are junctions, and lines are pipes. Find paths in the spare pane.

  ━ 3/5 +2 ▶   a pipe that carries 3 of its 5, and has just gained 2
  ◀ 3 ╌─ 2 ▶   the same pipe's spare: 2 can go on, or 3 be sent back
  ══ 5/5 ══▶   a pipe in the cut, from the source's side █ to the rest ▒
  ────│────▶   a pipe that passes a junction without joining it

  ↑ ↓          choose the next step
  → ←          take that step, or step back (Esc clears the path)
  Enter Space  take the step, or push once the path reaches the sink
  0-9          type the amount to push, once the path reaches the sink
  Backspace    delete a digit, or step back if nothing is typed
  g            find the greediest path: the widest that only goes forward
  f            find a shortest path, which may take flow back
  a            play the run automatically, or pause it
  e            what if? change a pipe's capacity, during a run or after it
  u            undo the last push, change, r or o
  r            restart with the capacities as they are
  o            bring back the file's capacities, and restart
  n p          go to the next or the previous network
  h j k l      scroll a large network (PgUp PgDn scroll the words below)
  q            quit, asking first if there's anything to undo
  """

pub fn show(edit app: App) {
  ui.dialog("help", "Help (Esc closes)", width: :fixed(78), () => {
    ui.text(explanation)
    if ui.is_pressed(:escape) or ui.is_pressed(:enter) or ui.is_pressed(:char('?')) {
      app.is_help_open = false
    }

    if ui.is_pressed(:char('q')) { quit.ask_or_quit(edit app) }
  })
}
