import widgets/dialog
import ./game
import ./pantry
import ./rules/judge { judge }
import ./rules/kitchen { Kitchen }
import ./views/board { Board }
import ./views/breads { Breads }
import ./views/habits { Habits }
import ./views/reports { Reports }
import ./views/scorecard { Scorecard }
import ./views/stack { Stack }

// A roti is stacked only when a stroke ends, and with the edge of a stroke that has just counted.
claim before Kitchen.add(_, edge, _) {
  any judge(_) returned fitted { identical(fitted.edge, edge) }
}

claim never uses Kitchen.add except [game.end_stroke]

// The stacks are emptied only after a yes.
claim before pantry.empty() { dialog.confirm returned true }

// There's no other way to change what's saved.
claim never uses Storage.set except [pantry.keep, pantry.take_back, pantry.empty]

action ask_to_start_over() {
  skip if running

  is_sure = await dialog.confirm(
    "Start over?",
    detail: "Your rotis, your habit, your best score, and your rounds, strengths and reports will be gone.",
    accept: "Eat them all",
    decline: "Keep them",
    is_destructive: true,
  )
  if is_sure { game.start_over() }
}

view Page() {
  <main class="kitchen dark" on.keydown.escape={game.cancel_stroke()}>
    <header>
      <hgroup>
        <h1>"A Perfectly Round Roti"</h1>
        <p>"Nobody has rolled one yet. Find out what your hand does instead."</p>
      </hgroup>
      if pantry.contents.made == 0 {
        <button on.click={game.demonstrate()}>"Show me"</button>
      } else {
        <button class="ghost" on.click={ask_to_start_over()}>"Start over"</button>
      }
    </header>
    <Board/>
    <div class="counter"><Scorecard/><Breads/><Stack/><Habits/><Reports/></div>
    <dialog.ConfirmDialog/>
  </main>
}
