import tasks
import test_tabs { css }
import server/scenarios { wait }
import ./main { play }
import ./overflow
import ./testing/desks { clerk_at, colleague_at, list_party, needing }

test "a desk lists a party once, corrects it and removes it" with scenarios, test_tabs {
  play(() => {
    tab = clerk_at("Astor", "ann").0.open_tab("/overflow")
    expect tab.is_visible("Nobody is waiting for a hotel.")
    tab.type("Booking reference", "AS-1")
    tab.type("Rooms", "3")
    tab.type("Of those, step-free", "1")
    tab.click("Add party")
    expect tab.texts(css(".party .badge")) == ["3 rooms", "1 step-free"]

    tab.type("Booking reference", " as-1")
    tab.click("Add party")
    expect tab.is_visible("That reference is already on tonight's list.")

    tab.click("Edit AS-1")
    tab.type(css("dialog .pair div:first-child input"), "2")
    tab.click("Save party")
    expect tab.texts(css(".party .badge")) == ["2 rooms", "1 step-free"]
    tab.click("Remove AS-1")
    tab.click("Remove party")
    expect tab.is_visible("Nobody is waiting for a hotel.")
  })
}

test "a booking can't be listed twice, by two clerks together or by an edit" with scenarios {
  play(() => {
    (ann, astor) = clerk_at("Astor", "ann")
    clerks = [copy ann, colleague_at(astor, "abe")]
    other = list_party(ann, needing("AS-2", 1))
    night = ann.send(Server.overflow.tonight()).night
    simulate(only: [], () => {
      replies = tasks.map_index(
        2,
        i => clerks[i].post_call(Server.parties.add(astor, night, needing("AS-1", 2))),
      )
      expect replies.count(reply => reply.status() == 200) == 1
      expect replies.count(reply => reply.contains("already on tonight's list")) == 1
    })

    renaming = Server.parties.update(other.id, Edit.of(other.details, needing("as-1", 1)))
    expect ann.send(renaming) fails e and e.message.contains("already on tonight's list")
  })
}

test "a party can't be changed by another hotel, from a stale screen, or the next day"
    with scenarios {
  play(() => {
    ((ann, _), (bo, _)) = (clerk_at("Astor", "ann"), clerk_at("Birch", "bo"))
    listed = list_party(ann, needing("AS-1", 2))
    updating = Server.parties.update(listed.id, Edit.of(listed.details, needing("AS-1", 3)))
    removing = Server.parties.remove(Seen.of(listed))
    expect bo.send(updating) fails e and e.kind is :not_found
    expect bo.send(removing) fails e and e.kind is :not_found

    _ = ann.send(updating)
    expect ann.send(removing) fails e and e.code == "changed_elsewhere"

    wait(21h)
    expect ann.send(removing) fails e and e.message.contains("That night is over")
    expect ann.send(Server.overflow.tonight()).to_place.is_empty()
  })
}

test "a party can be given another hotel's reference, which leaves that hotel's party alone"
    with scenarios {
  play(() => {
    ((ann, _), (bo, _)) = (clerk_at("Astor", "ann"), clerk_at("Birch", "bo"))
    theirs = list_party(ann, needing("4417", 2, note: "Guide dog"))
    ours = list_party(bo, needing("BI-1", 1))
    renamed = needing("4417", 1)
    expect bo.send(Server.parties.update(ours.id, Edit.of(ours.details, renamed))) == renamed
    expect bo.send(Server.overflow.tonight()).to_place.map(it => it.party.details) == [renamed]
    expect ann.send(Server.overflow.tonight()).to_place.map(it => it.party) == [theirs]
  })
}

test "a pasted reference that looks like one on the list is the same booking" with scenarios {
  play(() => {
    (ann, _) = clerk_at("Astor", "ann")
    _ = list_party(ann, needing("4417 2290", 2))
    pasted = each("4417\u{a0}2290", "4417  2290", "\u{202a}4417 2290\u{202c}")
    expect list_party(ann, needing(pasted, 2)) fails e
      and e.message.contains("already on tonight's list")
  })
}

test "two parties that were saved with references that now count as one can each keep theirs" {
  listed = [
    ListedParty { id: "hyphen", details: needing("AS-1", 1) },
    ListedParty { id: "dash", details: needing("AS\u{2013}1", 1) },
  ]
  check_reference_is_free(listed, "hyphen", "AS-1")
  check_reference_is_free(listed, "dash", "AS\u{2013}1")
  for id in ["dash", "new"] {
    expect check_reference_is_free(listed, id, "AS-1") fails e
      and e.message == "That reference is already on tonight's list."
  }
}
