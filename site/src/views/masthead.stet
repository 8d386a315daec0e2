// The page's name, and the ways to another roster.
import icons { Icon }
import widgets/menus
import ../play/choice { Choice }
import ../play/chosen_grade
import ../play/desk
import ../play/saves
import ../play/shelf
import ../puzzles/chapters { chapters }
import ../puzzles/daily
import ../puzzles/sizes { MillSize }
import ../rules/grades { Grade }
import ../words/names
import ./help { HelpButton }

pub view Masthead() {
  <header>
    <h1>"The Mill That Never Stops"</h1>
    <nav aria-label="Rosters">
      for index in 0..chapters.size { <ChapterLink index={index}/> }
    </nav>
    <menus.Menu class="on-wall">
      view label() { "More rosters" <Icon name={icons.chevron_down}/> }
      <DailyItem/>
      <hr/>
      <div role="group" aria-labelledby="grades">
        <p id="grades" class="kicker">"Grade of fresh rosters"</p>
        for grade in Grade.all { <GradeItem grade={grade}/> }
      </div>
      <hr/>
      for size in MillSize.all {
        recipe = size.recipe()
        <menus.MenuItem on.click={shelf.go_to_fresh(size, chosen_grade.grade)}>
          "{size.label}"
          <small>" {recipe.machines.size} machines, {recipe.breaks.size} workers"</small>
        </menus.MenuItem>
      }
    </menus.Menu>
    <HelpButton class="on-wall icon"/>
  </header>
}

// It's drawn anew each time that the menu opens.
view DailyItem() {
  var today = shelf.today()

  // The menu may be left open over midnight, or while the device sleeps.
  task follow_the_date {
    loop {
      await sleep(1s)
      @today = shelf.today()
    }
  }

  <menus.MenuItem on.click={shelf.go_to_daily()}>
    "Today’s roster" <small>" {names.grade(daily.grade(@today))}"</small>
  </menus.MenuItem>
}

// A RadioItem would close the menu, when there's still a size to pick.
view GradeItem(grade: Grade) {
  <menus.CheckboxItem
    role="menuitemradio"
    checked={chosen_grade.grade == grade}
    on.click={chosen_grade.choose(grade)}
  >
    <span class="grade">{names.grade(grade)} <small>" {names.demand(grade)}"</small></span>
  </menus.CheckboxItem>
}

view ChapterLink(index: Size) {
  choice = Choice.chapter(index)
  was_mended = saves.progress(choice)?.was_mended else false
  title = chapters[index].title

  <a
    href={shelf.address(choice)}
    class.mended={was_mended}
    aria-current={if desk.chosen == choice { "page" }}
    aria-label="{index + 1}. {title}{if was_mended { ", mended" } else { "" }}"
    data-tip={title}
  >
    "{index + 1}"
  </a>
}
