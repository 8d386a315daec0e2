// What the crew remember of their handovers.
import icons { Icon }
import ../play/desk
import ../rules/mill { Remark }
import ../rules/standing
import ../words/names
import ../words/quotes
import ./portrait { Portrait }

pub view Remarks() {
  <section class="paper remarks" aria-label="Remarks">
    <h2 class="kicker">"Overheard at the handover"</h2>
    <ol>
      for index, remark in desk.puzzle.mill.remarks key index {
        <Quote number={index + 1} remark={remark}/>
      }
    </ol>
  </section>
}

view Quote(number: Int, remark: Remark) {
  live stands = standing.of(desk.puzzle.mill, desk.sheet, remark)

  speaker = quotes.speaker(remark)

  <li data-standing={@stands.name}>
    <Portrait worker={speaker} class="face"/>
    <p><b>"{names.person(speaker)}: "</b> <q>{quotes.quote(remark)}</q></p>
    <span class="seal">
      match @stands {
        :open => "{number}"
        :borne_out => <Icon name={icons.check} aria-label="Borne out"/>
        :contradicted => "{number}" <span class="sr-only">", contradicted"</span>
      }
    </span>
  </li>
}
