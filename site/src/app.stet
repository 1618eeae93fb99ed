import ./game
import ./views/board { Board }
import ./views/breads { Breads }
import ./views/verdict { Verdict }

view Page() {
  <main class="kitchen dark" on.keydown.escape={game.cancel_stroke()}>
    <header>
      <hgroup>
        <h1>"A Perfectly Round Roti"</h1>
        <p>"Nobody has rolled one yet. Find out what your hand does instead."</p>
      </hgroup>
    </header>
    <Board/>
    <div class="counter"><Verdict/><Breads/></div>
  </main>
}
