import test_tabs { css }
import server/scenarios { anonymous }
import ../share/wording { Answer }
import ./answers
import ./helpers/accounts { enrolled, joined, signed_in }
import ./helpers/older_data { start_on_look_alikes }
import ./helpers/samples { worded }
import ./helpers/volunteers { choose }
import ./main { play }

with scenarios

test "a researcher lists an expression, and is told of each mistake" with test_tabs {
  play(() => {
    tab = signed_in("admin").open_tab("/expressions")
    expect tab.has_text(css(".empty"), "There are no expressions yet.")
    tab.click("Add an expression")
    tab.type("Expression", "salty")
    tab.type("Meaning 1", "bitter")
    tab.type("Meaning 2", "crude")
    expect tab.is_disabled("Remove meaning 3")
    tab.click("Save")
    expect tab.is_visible("Enter a meaning of up to 120 characters.")

    tab.type("Meaning 3", " Bitter")
    tab.click("Save")
    expect tab.is_visible("That meaning is listed twice.")

    tab.click("Add a meaning")
    tab.type("Meaning 4", "pricey")
    tab.click("Remove meaning 3")
    tab.click("Save")
    expect tab.texts(css(".phrase")) == ["salty"]
    expect tab.texts(css("article li span")) == ["bitter", "crude", "pricey", "Don't use it"]
  })
}

test "an expression isn't listed twice, however it's typed" {
  play(() => {
    admin = signed_in("admin")
    _ = admin.send(Server.expressions.add(worded("no cap")))
    expect admin.send(Server.expressions.add(worded(" No  Cap"))) fails e
      and e.message == "“no cap” is already on the list."
  })
}

test "a no-break space, as in pasted text, doesn't make a new expression or meaning" {
  play(() => {
    admin = signed_in("admin")
    _ = admin.send(Server.expressions.add(worded("no cap")))
    expect admin.send(Server.expressions.add(worded("no\u{a0}cap"))) fails e
      and e.message == "“no cap” is already on the list."
    twins = worded("bet", ["I doubt it", "I\u{a0}doubt it", "okay"])
    expect admin.send(Server.expressions.add(twins)) fails e
      and e.message == "That meaning is listed twice."
  })
}

test "a curly apostrophe doesn't make a new expression" {
  play(() => {
    admin = signed_in("admin")
    _ = admin.send(Server.expressions.add(worded("it's giving")))
    expect admin.send(Server.expressions.add(worded("It’s giving"))) fails e
      and e.message == "“it's giving” is already on the list."
  })
}

test "look-alikes are refused as expressions and meanings, and text is kept as it's typed" {
  play(() => {
    admin = signed_in("admin")
    ids = ["it's giving", "its giving", "“y’all”"].map(
      it => admin.send(Server.expressions.add(worded(it)))
    )
    marked = worded("it's\u{200e} giving")
    expect admin.send(Server.expressions.add(marked)) fails e and e.message.contains("already on")
    expect admin.send(
      Server.expressions.reword(ids[1], Edit.of(worded("its giving"), marked))
    ) fails e and e.message.contains("already on")
    expect admin.send(Server.expressions.add(worded("bet", [
      "it's fine", "it’s fine", "no",
    ]))) fails e and e.message == "That meaning is listed twice."
    expect admin.send(Server.expressions.list()).map(it => Text(it.entry.wording.phrase))
      == ["it's giving", "its giving", "“y’all”"]
  })
}

test "look-alikes in older data can be answered, gain meanings and be retired, but gain no more" {
  play(() => {
    start_on_look_alikes()
    (admin, ann) = (signed_in("admin"), signed_in("Ann"))
    entries = admin.send(Server.expressions.list())[1..].map(it => it.entry)
    expect entries.size == 3
    for entry in entries {
      for meaning in 1..=3 { choose(ann, entry.wording.phrase, :means(meaning)) }
      texts = entry.wording.meanings.map(it => it.text[..])
      twinned = worded(entry.wording.phrase, texts + ["{texts[0]}\u{200e}"])
      expect admin.send(
        Server.expressions.reword(entry.id, Edit.of(entry.wording, twinned))
      ) fails e and e.message == "That meaning is listed twice."
      longer = worded(entry.wording.phrase, texts + ["new"])
      _ = admin.send(Server.expressions.reword(entry.id, Edit.of(entry.wording, longer)))
    }

    for entry in entries { admin.send(Server.expressions.set_retired(entry.id, true)) }
    expect ann.send(Server.answers.questions()).size == 1
    for i in [0, 2] {
      admin.send(Server.expressions.set_retired(entries[i].id, false))
    }

    expect admin.send(Server.expressions.set_retired(entries[1].id, false)) fails e
      and e.message == "“it's giving” is already on the list."
  })
}

// All of Unicode's White_Space, and then its spaces that have no width.
const spaces = "\t\n\u{b}\u{c}\r \u{85}\u{a0}\u{1680}\u{2000}\u{2001}\u{2002}\u{2003}\u{2004}"
  + "\u{2005}\u{2006}\u{2007}\u{2008}\u{2009}\u{200a}\u{2028}\u{2029}\u{202f}\u{205f}\u{3000}"

const unseen_spaces = "\u{200b}\u{2060}\u{feff}"

test "texts are the same if they have the same words, however those are spaced" {
  (gap, unseen) = (each(spaces.chars.list()), each(unseen_spaces.chars.list()))
  typed = each(
    "no{gap}cap",
    "{gap}No {gap}CAP{gap}",
    "{unseen}no{gap}{unseen}{gap}cap{unseen}",
    "no{gap}c{unseen}ap",
  )
  expect is_same(typed, "no cap")
  expect not is_same(typed, "nocap") and not is_same(typed, "no cap fr")
}

// Each has the straight one first.
const apostrophes = "'‘’‚‛"
const quotation_marks = "\"“”„\u{201f}"

// All of Unicode's Bidi_Control.
const direction_marks = "\u{61c}\u{200e}\u{200f}\u{202a}\u{202b}\u{202c}\u{202d}\u{202e}"
  + "\u{2066}\u{2067}\u{2068}\u{2069}"

test "texts are the same whichever apostrophes and quotation marks they have" {
  (apostrophe, quote) = (each(apostrophes.chars.list()), each(quotation_marks.chars.list()))
  typed = "It{apostrophe}s {quote}giving”"
  expect is_same(typed, `it's "giving"`)
  expect not [`its "giving"`, "it's giving", "it's 'giving'"].any(other => is_same(typed, other))
}

test "a mark that sets the direction of text makes no difference, wherever it is" {
  (mark, letters) = (each(direction_marks.chars.list()), " cafe\u{301}  bet ".chars.list())
  var typed = "", at = each(0..letters.size)
  for i, letter in letters {
    typed.add(if i == at { "{mark}{letter}" } else { "{letter}" })
  }

  expect is_same(typed, "café bet") and is_same("{typed}{mark}", "café bet")
  expect not is_same(typed, "cafe bet")
}

test "emoji that differ only in unseen characters are different expressions" {
  (bear, snowflake) = ("\u{1f43b}", "\u{2744}\u{fe0f}")
  expect not is_same("{bear}\u{200d}{snowflake}", "{bear}{snowflake}")
}

test "only a researcher sees the list or adds to it" {
  play(() => {
    ann = joined("ann")
    expect ann.send(Server.expressions.add(worded("bet"))) fails e and e.kind is :forbidden
    expect ann.send(Server.expressions.list()) fails e and e.kind is :forbidden
    expect anonymous().send(Server.expressions.list()) fails e and e.kind is :signed_out
  })
}

test "each meaning shows how many chose it" with test_tabs {
  play(() => {
    admin = signed_in("admin")
    for phrase in ["salty", "bet"] { _ = admin.send(Server.expressions.add(worded(phrase))) }
    given: [Answer] = [:means(3), :means(1), :means(3), :not_used]
    for i, answer in given { choose(enrolled("person{i}"), "salty", answer) }
    tab = admin.open_tab("/expressions")
    expect tab.texts(css("li strong")) == ["1", "0", "2", "1", "0", "0", "0", "0"]
    expect tab.texts(css("footer small")) == ["4 answers", "0 answers"]
    third_bar = css("article:first-child li:nth-child(3) .bar")
    expect (tab.attribute(third_bar, "style") else "").contains("50%")
  })
}

test "an expression can be reworded or deleted until it's answered" with test_tabs {
  play(() => {
    admin = signed_in("admin")
    _ = admin.send(Server.expressions.add(worded("slaty")))
    tab = admin.open_tab("/expressions")
    tab.click("Edit slaty")
    tab.type("Expression", "salty")
    tab.click("Save")
    tab.click("Delete salty")
    tab.click("Delete it")
    expect admin.send(Server.expressions.list()).is_empty()
  })
}

test "once it's answered, an expression can only gain meanings" with test_tabs {
  play(() => {
    admin = signed_in("admin")
    id = admin.send(Server.expressions.add(worded("salty")))
    entry = admin.send(Server.expressions.one(id)).entry
    choose(enrolled("ann"), "salty", :means(1))
    for wording in [worded("sweet"), worded("salty", ["bad", "good", "odd"])] {
      expect admin.send(Server.expressions.reword(id, Edit.of(entry.wording, wording))) fails e
        and e.message.contains("only add meanings")
    }

    expect admin.send(Server.expressions.delete(Seen.of(entry))) fails e
      and e.message.contains("retired but not deleted")

    tab = admin.open_tab("/expressions/{id}/edit")
    tab.click("Add a meaning")
    tab.type("Meaning 4", "pricey")
    tab.click("Save")
    expect tab.texts(css("li strong")) == ["1", "0", "0", "0", "0"]
  })
}

test "a retired expression isn't asked about, and keeps its answers" with test_tabs {
  play(() => {
    (admin, ann) = (signed_in("admin"), enrolled("ann"))
    id = admin.send(Server.expressions.add(worded("salty")))
    choose(ann, "salty", :means(2))
    tab = admin.open_tab("/expressions")
    tab.click("Retire salty")
    expect ann.send(Server.answers.questions()).is_empty()
    expect ann.send(Server.answers.give(id, Seen.of(worded("salty")), :means(1))) fails e
      and e.message.contains("no longer asking")

    tab.click("Restore salty")
    expect ann.send(Server.answers.questions())[0].answer == :means(2)
  })
}

test "an expression isn't restored beside the one that replaced it" {
  play(() => {
    admin = signed_in("admin")
    id = admin.send(Server.expressions.add(worded("salty")))
    admin.send(Server.expressions.set_retired(id, true))
    _ = admin.send(Server.expressions.add(worded("salty")))
    expect admin.send(Server.expressions.set_retired(id, false)) fails e
      and e.message.contains("already on the list")
  })
}
