// Dee fills in a sheet while the harbormaster does random things to its parts and its mooring, and
// while her page comes and goes. Today is January 1, 2027.
import calls { Edit, Seen }
import random
import test_tabs { BrowserTab }
import server/scenarios { TestClient, wait }
import ../share/part_survey { PartDetails }
import ../share/wording { MooringName, Tag }
import ./fitting { Fate }
import ./inventory
import ./lifts
import ./main { play }
import ./moorings { Details }
import ./parts
import ./positions
import ./test_dice { pick }
import ./test_harbor {
  add_mooring, chain, crew_at_new_year, list_part, readings_of, remove_mooring, seen, stock,
}
import ./test_page { Visit }

with scenarios, test_tabs

type Upset =
  | put_ashore
  | fit
  | fit_new
  | fit_as_extra
  | swap
  | retag
  | reorder
  | remove_gap
  | rename
  | raise
  | remove

// `figures` has what Dee last typed for each part, by its id.
type Deck {
  office: TestClient,
  dee: TestClient,
  tab: BrowserTab,
  a1: Text,
  b2: Text,
  dice: random.Rng,
  day: Text = "2027-01-01",
  figures: Map<Text, Text> = Map(),
  is_removed: Bool = false,
}

test "each figure stays by its tag and is saved with its part, whatever happens to either" {
  set_time_limit(5m)
  play(() => {
    var deck = Deck(each(0..24))
    for round in 0..8 {
      deck.type_a_figure()
      deck.upset(round)
      if pick(edit deck.dice, [true, false]) { wait(5s) }
      pick(edit deck.dice, Visit.all).pay(edit deck.tab, deck.dee, deck.a1)
      wait(5s)
      deck.expect_figures()
    }

    deck.tab.click("Save readings")
    expect deck.tab.address() == if deck.is_removed { "/" } else { "/moorings/{deck.a1}" }
    for part in deck.office.send(Server.inventory.list()) {
      expect readings_of(deck.office, part.id, by: "dee")
        == if deck.figures.get(part.id) is some(figure) { ["{deck.day} {figure}"] } else { [] }
    }
  })
}

fn Deck.new(seed: Int) -> Deck {
  (office, dee, _) = crew_at_new_year()
  (a1, b2) = (add_mooring(office, "A1", "2028-01-01"), add_mooring(office, "B2", "2028-01-01"))
  for tag in [Tag("C-1"), "C-2", "C-3"] { _ = list_part(office, a1, tag, tag) }
  _ = (list_part(office, b2, "Riser", "C-4"), stock(office, "C-5"))
  tab = dee.open_tab("/moorings/{a1}/inspect")
  Deck { office, dee, tab, a1, b2, dice: random.new(u64(seed)) }
}

fn Deck.type_a_figure(edit self) {
  rows = @office.send(Server.inventory.list()).filter(it => @tab.is_visible(field(it.tag)))
  (part, figure) = (pick(edit @dice, rows), "1{@dice.below(10)}.{@dice.below(10)}")
  @tab.type(field(part.tag), figure)
  @figures[part.id] = figure
  if @dice.below(8) == 0 {
    @day = "2026-12-2{@dice.below(10)}"
    @tab.type("Day of the inspection", @day)
  }
}

// Whether the server accepts it makes no difference to what Dee is owed.
fn Deck.upset(edit self, round: Int) {
  (office, fate) = (copy @office, pick(edit @dice, Fate.all))
  parts = office.send(Server.inventory.list())
  (part, other) = (pick(edit @dice, parts), pick(edit @dice, parts))
  id = if @is_removed or @dice.below(4) == 0 { copy @b2 } else { copy @a1 }
  mooring = office.send(Server.moorings.one(id))
  (moved, opening) = (seen(office, part.id), Seen.of(pick(edit @dice, mooring.positions).opening))
  order = mooring.positions.map(it => it.id)
  match pick(edit @dice, Upset.all) {
    :put_ashore => _ = office.post_call(Server.fitting.put_ashore(moved, fate))
    :fit => _ = office.post_call(Server.fitting.fit(moved, opening, fate))
    :fit_new => office.send(Server.fitting.fit_new(opening, Tag("N-{round}"), 19.0, fate))
    :fit_as_extra => _ = office.post_call(Server.fitting.fit_as_extra(moved, id))
    :swap => _ = office.post_call(Server.fitting.swap(moved, seen(office, other.id)))
    :retag => {
      was = PartDetails { tag: Tag(part.tag), spec: chain }
      change = Edit.of(was, PartDetails { ..was, tag: Tag("T-{round}") })
      _ = office.send(Server.parts.update(moved, change))
    }
    :reorder => office.send(Server.positions.reorder(id, Seen.of(order), order.reversed()))
    :remove_gap => if order.size > 1 { _ = office.post_call(Server.positions.remove(opening)) }
    :rename => {
      renamed = Details { ..mooring.details, name: MooringName("M-{round}") }
      _ = office.send(Server.moorings.update(id, Edit.of(mooring.details, renamed)))
    }
    :raise => _ = office.post_call(Server.lifts.raise(id))
    :remove => if id == @a1 and not mooring.is_on_deck {
      remove_mooring(office, id)
      @is_removed = true
    }
  }
}

// The sheet has a row for just the parts that are on the mooring or have a figure.
fn Deck.expect_figures(self) {
  positions = if @is_removed { [] } else { @office.send(Server.moorings.one(@a1)).positions }
  expect @tab.value("Day of the inspection") == @day
  for part in @office.send(Server.inventory.list()) {
    figure = @figures.get(part.id) else ""
    has_row = figure != "" or positions.any(it => it.part?.id == part.id)
    expect @tab.is_visible(field(part.tag)) == has_row
    if has_row { expect @tab.value(field(part.tag)) == figure }
  }
}

fn field(tag: Str) -> Text { "Thickness of {tag}" }
