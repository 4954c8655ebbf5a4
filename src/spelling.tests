import calls { Edit }
import test_tabs { css }
import server/scenarios
import ./hotels
import ./main { play }
import ./parties
import ./testing/accounts { signed_in }
import ./testing/desks { clerk_at, hotel_named, list_party, needing }
import ./testing/towns { Town, town }

// Ways to write a character that a clerk would read as the same one.
type Disguise =
  | plain
  | capital
  | full_width
  | after_soft_hyphen
  | after_zero_width
  | after_direction

type Gap = space | two_spaces | no_break | tab | ideographic | around_zero_width

fn written(letter: Char, disguise: Disguise) -> Text {
  match disguise {
    :plain => "{letter}"
    :capital => "{letter}".upper_ascii()
    :full_width => "{Char(Int(letter) + 0xfee0)}"
    :after_soft_hyphen => "\u{ad}{letter}"
    :after_zero_width => "\u{200b}{letter}"
    :after_direction => "\u{200e}{letter}"
  }
}

table spaces(gap: Gap) -> Str {
  :space             => " "
  :two_spaces        => "  "
  :no_break          => "\u{a0}"
  :tab               => "\t"
  :ideographic       => "\u{3000}"
  :around_zero_width => " \u{200b} "
}

// Writes "ab 1", or the same with another digit.
fn name_ending(digit: Char, disguises: [Disguise; 3], gap: Gap) -> Text {
  written('a', disguises[0])
    + written('b', disguises[1])
    + spaces(gap)
    + written(digit, disguises[2])
}

test "a name has one key, however it's written" (disguises: [Disguise; 3], gap: Gap) {
  expect key(name_ending('1', disguises, gap)) == key("ab 1")
  expect key(name_ending('2', disguises, gap)) != key("ab 1")
}

// Every character that has one of Unicode's properties or categories.
fn all_with(property: Str) -> Text {
  var found = ""
  for range in (unicode.property_ranges(property) else panic("Unicode has it")).chunks(2) {
    for code in range[0]..=range[1] { found.push_char(Char(code)) }
  }

  found
}

test "of all the marks and symbols, just the dashes are a hyphen, and just the curly quotes straight" {
  // Unicode calls the last four a hyphen or a minus sign, but doesn't count them as dashes.
  dashes = all_with("Dash") + "\u{2043}\u{2d7}\u{2052}\u{2796}"
  apostrophes = "'\u{ff07}\u{2018}\u{2019}\u{201a}\u{201b}\u{2bc}"
  quotation_marks = "\"\u{ff02}\u{201c}\u{201d}\u{201e}\u{201f}\u{2e42}"
  for mark in (all_with("P") + all_with("S") + all_with("Lm")).chars {
    spelled = key("a{mark}1")
    expect (spelled == key("a-1")) == dashes.contains("{mark}")
    expect (spelled == key("a'1")) == apostrophes.contains("{mark}")
    expect (spelled == key("a\"1")) == quotation_marks.contains("{mark}")
  }
}

// A hyphen isn't a space or nothing, and a Cyrillic or Greek capital isn't a Latin one.
expect ["AS1", "AS 1", "AS--1", "\u{410}S-1", "\u{391}S-1"].all(it => key(it) != key("AS-1"))

test "names that read the same can't be used twice, and others can" (
  disguises: [Disguise; 3],
  gap: Gap,
) with scenarios {
  play(() => {
    (same, other) = (name_ending('1', disguises, gap), name_ending('2', disguises, gap))
    ((ann, _), admin) = (clerk_at("ab 1", "ann"), signed_in("admin"))

    expect admin.send(Server.hotels.add(hotel_named(same))) fails e
      and e.message == "Another hotel already has that name."
    hotel_id = admin.send(Server.hotels.add(hotel_named(other)))
    renaming = Edit.of(hotel_named(other), hotel_named(same))
    expect admin.send(Server.hotels.update(hotel_id, renaming)) fails e
      and e.message == "Another hotel already has that name."

    _ = list_party(ann, needing(same, 1))
    expect list_party(ann, needing("ab 1", 1)) fails e
      and e.message == "That reference is already on tonight's list."
    listed = list_party(ann, needing(other, 1))
    correcting = Edit.of(listed.details, needing("ab 1", 1))
    expect ann.send(Server.parties.update(listed.id, correcting)) fails e
      and e.message == "That reference is already on tonight's list."
  })
}

const listed_already = "That reference is already on tonight's list."

test "a reference can't be listed again with another hyphen" with scenarios, test_tabs {
  play(() => {
    Town { ann, cy, .. } = town()
    _ = list_party(ann, needing("AS-1", 1))
    other = list_party(ann, needing("AS1", 1))
    for hyphen in "\u{2010}\u{2011}\u{2012}\u{2013}\u{2014}\u{2015}\u{2212}".chars {
      again = needing("AS{hyphen}1", 1)
      expect list_party(ann, again) fails e and e.message == listed_already
      expect ann.send(Server.parties.update(other.id, Edit.of(other.details, again))) fails e
        and e.message == listed_already
    }

    _ = list_party(ann, needing("AS\u{2013}2", 1))
    expect list_party(ann, needing("AS-2", 1)) fails e and e.message == listed_already
    expect ann.open_tab("/overflow").texts(css(".to-place h3")) == ["AS-1", "AS1", "AS\u{2013}2"]
    _ = list_party(cy, needing("AS-1", 1))
  })
}

test "a hotel's name can't be used again with another dash or apostrophe" with scenarios {
  play(() => {
    admin = signed_in("admin")
    for (name, again) in [
      ("Ritz-Carlton", "Ritz\u{2013}Carlton"),
      ("King's Head", "King\u{2019}s Head"),
    ] {
      _ = admin.send(Server.hotels.add(hotel_named(name)))
      expect admin.send(Server.hotels.add(hotel_named(again))) fails e
        and e.message == "Another hotel already has that name."
    }
  })
}
