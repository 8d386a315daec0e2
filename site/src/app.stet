import router
import site
import widgets/toasts
import widgets/tooltips
import ./play/choice { Choice }
import ./play/commands
import ./play/desk
import ./play/hand
import ./play/saves
import ./views/board { Board }
import ./views/note { Note }
import ./views/remarks { Remarks }
import ./views/toolbar { Toolbar }

const config = site.Config { base: "./" }

view Page() {
  live code = router.query("roster") else ""
  live heading = desk.chosen.heading()

  task open_roster {
    restart on @code

    choice = Choice.parse(@code) else {
      if @code != "" {
        toasts.show("There’s no roster at that address.", kind: :warning)
      }

      return router.replace("?roster={saves.last_opened.code()}")
    }

    desk.open(choice)
    hand.reset()
  }

  <title>"{@heading.title} · The Mill That Never Stops"</title>
  <div class="wall light" on.keydown={commands.press(event)}>
    <header class="masthead"><h1>"The Mill That Never Stops"</h1></header>
    <main>
      <section class="paper roster">
        <hgroup>
          <p class="kicker">{@heading.kicker}</p>
          <h2>{@heading.title}</h2>
          <p class="story">{@heading.story}</p>
        </hgroup>
        <Toolbar/>
        <Board/>
        <Note/>
      </section>
      <aside>
        if not desk.puzzle.mill.remarks.is_empty() { <Remarks/> }
      </aside>
    </main>
    <toasts.ToastList/>
    <tooltips.Tooltips/>
  </div>
}
