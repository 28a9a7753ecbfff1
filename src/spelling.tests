// People, moorings and parts are told apart on the screen only by their names and tags.
import calls { Edit }
import server/scenarios
import ../share/part_survey { PartDetails }
import ../share/wording { Tag }
import ./account
import ./main { play }
import ./moorings
import ./parts
import ./people { invited }
import ./fitting
import ./test_harbor {
  add_mooring, chain, harbormaster, list_part, mooring, opening_on, seen, stock,
}

with scenarios

// Ways to type "Zoë 1" that a page shows just as it does that, or in other capitals.
const disguises: List<Tag> = [
  " zOË 1 ", "Zoe\u{308} 1", "Zoë  1", "Zoë\u{a0}1", "Zoë\t1", "Zoë\n1", "Zoë 1\u{200e}",
  "Z\u{ad}oë 1", "Zo\u{200b}ë 1", "Zoë \u{2060} 1", "Zoe\u{34f}\u{308} 1", "\u{200f} Zoë 1",
]

test "no call gives a person, a mooring or a part a name that's shown like another's" {
  play(() => {
    (office, (ann, _)) = (harbormaster(), invited("ann"))
    office.send(Server.people.invite("Zoë 1", "zoe@example.com", :deckhand))
    _ = (add_mooring(office, "Zoë 1", "2027-06-01"), stock(office, "Zoë 1"))
    a1 = add_mooring(office, "A1", "2027-06-01")
    c1 = list_part(office, a1, "Riser", "C-1")
    for name in disguises {
      renamed = Edit.of(mooring("A1", "2027-06-01"), mooring(name, "2027-06-01"))
      retagged =
        Edit.of(PartDetails { tag: "C-1", spec: chain }, PartDetails { tag: name, spec: chain })

      expect ann.send(Server.account.rename(Edit.of("ann", Text(name)))) fails e
        and e.message == "Someone else in the crew has that name."
      expect office.send(Server.people.invite(name, "bo@example.com", :deckhand)) fails e
        and e.message == "Someone else in the crew has that name."
      expect add_mooring(office, name, "2027-06-01") fails e and e.field == "name"
      expect office.send(Server.moorings.update(a1, renamed)) fails e and e.field == "name"
      expect stock(office, name) fails e and e.field == "tag"
      expect list_part(office, a1, "Tail", name) fails e and e.field == "tag"
      expect office.send(Server.parts.update(seen(office, c1), retagged)) fails e
        and e.field == "tag"
      expect ann.send(Server.fitting.fit_new(opening_on(ann, a1), name, 19.0, :scrap)) fails e
        and e.field == "tag"
    }
  })
}

test "names that can be told apart are all accepted" {
  play(() => {
    office = harbormaster()
    for i, name in [Tag("Zoë 1"), "Zoe 1", "Zoë1", "Zoë-1", "Zoë 11", "Zoë 1 1"] {
      office.send(Server.people.invite(name, "zoe{i}@example.com", :deckhand))
      _ = (add_mooring(office, name, "2027-06-01"), stock(office, name))
    }
  })
}
