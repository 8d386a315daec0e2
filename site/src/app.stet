import router
import site
import widgets/dialog
import widgets/toasts
import widgets/tooltips
import ./play/choice { Choice }
import ./play/commands
import ./play/desk
import ./play/saves
import ./play/shelf
import ./views/board { Board }
import ./views/help { RulesNotice }
import ./views/masthead { Masthead }
import ./views/slip { Slip }
import ./views/remarks { Remarks }
import ./views/scene { Scene }
import ./views/toolbar { Toolbar }

const config = site.Config { base: "./" }

// A roster's progress is saved whole, so a copy that's out of date would wipe out another tab's
// work.
claim before saves.save_marks(_, _, _, _) { saves.read_again called }
claim before saves.count_hint(_) { saves.read_again called }

// Undo doesn't outlast a reload, so one stray press mustn't rub out a whole roster's work.
claim before desk.start_again() { dialog.confirm returned true }

view Page() {
  live code = router.query("roster") else ""

  task open_roster {
    restart on @code

    choice = Choice.parse(@code) else {
      if @code != "" {
        toasts.show("There’s no roster at that address.", kind: :warning)
      }

      return router.replace(shelf.address(saves.last_opened()))
    }

    desk.open(choice)
  }

  <title>"{desk.chosen.heading().title} · The Mill That Never Stops"</title>
  <div class="wall light" on.keydown={commands.press(event)}>
    <Masthead/>
    if desk.is_loading {
      <main class="loading">
        <p class="paper" role="status">
          <span class="spinner"></span>"Picking the roster up off the floor…"
        </p>
      </main>
    } else {
      <Desk/>
    }
    <dialog.ConfirmDialog/>
    <toasts.ToastList/>
    <tooltips.Tooltips/>
  </div>
}

view Desk() {
  heading = desk.chosen.heading()

  <main class="desk">
    <section class="paper roster">
      <hgroup>
        <p class="kicker">{heading.kicker}</p>
        <h2>{heading.title}</h2>
        <p class="story">{heading.story}</p>
      </hgroup>
      <Toolbar/>
      <Board/>
      <Slip/>
    </section>
    <aside>
      <Scene/>
      if desk.puzzle.mill.remarks.is_empty() { <RulesNotice/> } else { <Remarks/> }
    </aside>
  </main>
}
