// Each gauge's card: its figures, its chart and its buttons.
import widgets/tabs
import ../world { World }
import ./chart { Chart }
import ./diary { Diary }
import ./gauges { Gauge, Letter, Pressures }

pub data Card { key letter: Letter, gauge: Gauge, pressures: Pressures, words: Words, diary: Diary }

// A graft leads neither toward the base nor toward the tips, so it goes by its arrow.
pub table Words | inward: Str       | outward: Str      | base: Str        | tip: Str {
  stem          | "Toward the base" | "Toward the tips" | "Base pressure"  | "Tip pressure"
  graft         | "Back"            | "Forward"         | "Start pressure" | "End pressure"
}

pub fn cards_of(world: World) -> List<Card> {
  vine = world.plant.vine
  var cards = List<Card>()
  for letter in Letter.all {
    gauge = world.gauges.by_letter.get(letter) else continue
    words = if vine.stems[gauge.stem].is_graft { Words.graft } else { :stem }
    cards.push(Card {
      letter,
      gauge,
      pressures: gauge.pressures(vine.network),
      words,
      diary: world.diary,
    })
  }

  cards
}

// The smallest window whose rock has room for all three cards.
const roomy_window = "(min-width: 1240px) and (min-height: 620px) and (min-aspect-ratio: 1)"

pub view Cards(cards: List<Card>, on.zero: Letter, on.remove: Letter) {
  var is_roomy = Window.matches_media(roomy_window)
  var chosen = Letter.a
  var known = List<Letter>()
  live letters = cards.map(card => card.letter)

  task follow_window {
    loop {
      await Window.wait_for(["resize"])
      @is_roomy = Window.matches_media(roomy_window)
    }
  }

  task choose_new_gauge {
    restart on @letters

    if @letters.first_where(letter => not @known.has(letter)) is some(letter) { @chosen = letter }
    @known = @letters
  }

  if @is_roomy {
    for card in cards {
      <section class="gauge gauge-{card.letter.name}" aria-label="Gauge {card.letter.label}">
        <h2>{card.letter.label}</h2>
        <Face card={card} on.zero={on.zero(card.letter)} on.remove={on.remove(card.letter)}/>
      </section>
    }
  } else if cards.get(@letters.find(@chosen) else 0) is some(card) {
    <section class="gauge lone" aria-label="Gauge {card.letter.label}">
      <tabs.Tabs
        id="gauges"
        aria-label="Gauges"
        items={@letters}
        selected={card.letter}
        on.select={@chosen = value}
      >
        view label(letter) { {letter.label} }
      </tabs.Tabs>
      <tabs.Panel id="gauges">
        // With a key, the next card's Remove is a new control, so Stet drops the second half of a
        // double click on the last one's. clicks.stet has the whole rule.
        <Face
          key={card.letter}
          card={card}
          on.zero={on.zero(card.letter)}
          on.remove={on.remove(card.letter)}
        />
      </tabs.Panel>
    </section>
  }
}

view Face(card: Card, on.zero, on.remove) {
  (tally, words, name) = (card.gauge.tally, card.words, "gauge {card.letter.label}")

  <header>
    <span class="turns">{tally.turns.with_noun("turn", "turns")}</span>
    <button class="ghost small" aria-label="Zero {name}" on.click={on.zero()}>"Zero"</button>
    <button class="ghost small" aria-label="Remove {name}" on.click={on.remove()}>"Remove"</button>
  </header>
  <dl>
    <div class="up"><dt>{words.inward}</dt><dd>{tally.counts.toward_base.with_commas()}</dd></div>
    <div class="down">
      <dt>{words.outward}</dt><dd>{tally.counts.toward_tips.with_commas()}</dd>
    </div>
    <div><dt>{words.base}</dt><dd>"{card.pressures.base}"</dd></div>
    <div><dt>{words.tip}</dt><dd>"{card.pressures.tip}"</dd></div>
  </dl>
  <Chart gauge={card.gauge} diary={card.diary}/>
}
