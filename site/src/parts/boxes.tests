import test_tabs { BrowserTab, css, open_tab }
import ../rules/goods { Goods }
import ../screens/desks
import ../screens/steps { add_packs, finish, open_sample }

with test_tabs

test "each box's label says what kind it is, how to handle it and what's in it" {
  tab = open_sample()
  finish(tab)
  tab.set_printing(true)
  expect tab.texts(css(".box h3")) == ["Restock", "Cold restock", "Recall", "Disposal"]
  expect tab.texts(css(".box .handling")) == [
    "Sealed, resalable stock only.",
    "Keep at 2–8 °C. Don't freeze.",
    "Quarantine. Not for sale or use.",
    "To be destroyed. Not for sale or use.",
  ]
  expect [1, 2, 3, 4].map(n => tab.texts(css(".box:nth-child({n}) .batch")).join(" "))
    == ["AMX-2417 APX-1188", "INS-3306", "LOS-4415", "MET-6348 SER-5120 LAT-0712"]
}

test "each box's label has its own number and barcode, and prints without the buttons" {
  tab = open_tab("/")
  add_packs(tab, "ATV-9054", 50)
  add_packs(tab, "ATV-9054", 1, seal: "Opened")
  finish(tab)
  expect tab.is_visible("Print labels and credit")
  tab.set_printing(true)
  expect not tab.is_visible("Print labels and credit")
  expect tab.texts(css("figcaption")) == ["R-1043-1", "R-1043-2", "R-1043-3"]
  expect tab.texts(css(".count")) == ["48 ×", "2 ×", "1 ×"]
  expect tab.has_text(css(".box.kind-disposal"), "Opened")

  // That's five bars for each of eight characters and two marks.
  expect tab.count(css(".box.kind-disposal rect")) == 50
}

test "a label's bars, as they're drawn, spell its number in Code 39" {
  tab = open_tab("/returns/1042")
  bars = tab.bounding_boxes(css(".box:nth-child(2) rect"))
  threshold = 2.0 * bars[0].width
  var read = ""
  for at, bar in bars {
    read.add(if bar.width > threshold { "1" } else { "0" })
    next = bars.get(at + 1) else break
    is_wide = next.x - bar.x - bar.width > threshold
    read.add(if is_wide { "1" } else if at % 5 == 4 { " " } else { "0" })
  }

  // This is *R-1042-2*, with a 1 for each wide bar or space.
  expect read
    == "010010100 100000110 010000101 100100001 000110100 "
      + "000110001 001100001 010000101 001100001 010010100"
}

// The sample crate's 10 recalled packs and its 14 for disposal share the third box.
fn open_joined_sample() -> BrowserTab {
  tab = open_tab("/")
  desks.show_in_fewer_boxes(tab, desks.sample_crate())
  tab
}

test "a joined box's label has each kind, with its handling line and its packs below" {
  tab = open_joined_sample()
  tab.set_printing(each(false, true))
  expect tab.texts(css(".box h3")) == ["Restock", "Cold restock", "Recall + Disposal"]
  expect tab.texts(css(".place"))[2] == "Box 3 of 3 · 24 packs"
  expect tab.texts(css(".box:nth-child(3) :is(h4, .handling, .count, .batch, figcaption)")) == [
    "Recall", "Quarantine. Not for sale or use.", "10 ×", "LOS-4415",
    "Disposal", "To be destroyed. Not for sale or use.", "7 ×", "MET-6348", "3 ×", "SER-5120",
    "4 ×", "LAT-0712",
    "R-1043-3",
  ]
  expect tab.count(css("h4")) == 2
}

test "a return's page and the Returns list count a joined box once" {
  tab = open_joined_sample()
  expect tab.has_text(css("hgroup p"), "62 packs to send in 3 boxes, and 8 packs to keep.")
  expect ["recall", "disposal"].map(it => tab.count(css(".box:nth-child(3) g.kind-{it}")))
    == [10, 14]
  tab.click("Returns")
  expect tab.texts(css("tbody td"))[2..6] == ["Ada", "3", "62", "$524.09"]
}

test "nothing on a joined label is cut off, on a phone or on paper" {
  tab = open_joined_sample()
  (width, is_printing) = each((320, false), (700, true))
  tab.resize(width, 740)
  tab.set_printing(is_printing)
  expect not tab.overflows_horizontally(css("html"))
  expect not tab.overflows_horizontally(css(".box:nth-child(3) .label"))
}

// What's on each label and further card, in order.
fn listed(tab: BrowserTab) -> List<Text> {
  tab.texts(css(".label :is(.continued, h4, .batch, .runs-on)"))
}

test "a joined label prints four lines, or else two of each kind and a card for the rest" {
  set_time_limit(120s)
  (recalled, credit) = each((3, "$16.80"), (4, "$22.40"))
  tab = open_tab("/")
  for _ in 0..recalled { add_packs(tab, "LOS-4415", 1) }

  add_packs(tab, "ATV-9054", 1, seal: "Opened")
  steps.review(tab)
  tab.click("Use fewer boxes")
  whole = ["Recall"] + List<Text>.filled(recalled, "LOS-4415") + ["Disposal", "ATV-9054"]
  for heading in ["Box 1 of 1, continued", "R-1043 · Box 1 of 1, continued"] {
    if heading.starts_with("R-1043") { steps.finish_from_review(tab) }
    expect tab.texts(css(".due dd")) == [credit] and listed(tab) == whole
    tab.set_printing(true)
    if recalled == 3 {
      expect listed(tab) == whole
    } else {
      expect listed(tab) == [
        "Recall",
        "LOS-4415",
        "LOS-4415",
        "And 2 more lines, listed after this label.",
        "Disposal",
        "ATV-9054",
        heading,
        "Recall",
        "LOS-4415",
        "LOS-4415",
      ]
    }

    tab.set_printing(false)
  }
}

test "a label of one kind prints six lines, and each further card eight" {
  set_time_limit(120s)
  (lines, on_each_card, runs_on): (Int, List<Int>, List<Text>) = each(
    (6, [6], []),
    (7, [6, 1], ["And 1 more line, listed after this label."]),
    (15, [6, 8, 1], ["And 9 more lines, listed after this label."]),
  )
  tab = open_tab("/")
  for _ in 0..lines { add_packs(tab, "ATV-9054", 1, seal: "Opened") }

  finish(tab)
  tab.set_printing(true)
  expect tab.texts(css(".label")).map(it => it.split_text("ATV-9054").list().size - 1)
    == on_each_card
  expect tab.texts(css(".runs-on")) == runs_on
}

// Every line is one pack, in the condition that takes the most room to write.
fn show_lines(tab: BrowserTab, recalled: Int, spoiled: Int) {
  crate = List.filled(recalled, desks.one_pack_of("LOS-4415"))
    + List.filled(spoiled, desks.one_pack_of("AMX-2417"))
  desks.show_in_fewer_boxes(tab, crate.map(it => Goods {
    ..it,
    seal: :damaged,
    history: :excursion,
  }))
}

// The kind that each line is listed under.
fn kinds_listed(tab: BrowserTab) -> List<(Text, Text)> {
  var heading = "", listed = List<(Text, Text)>()
  for text in tab.texts(css(".label :is(h3, h4, .batch)")) {
    if text.contains("-") { listed.push((heading, text)) } else { heading = text }
  }

  listed.sorted()
}

test "whatever a box holds, its label fits a sheet, and each line is printed under its kind" {
  set_time_limit(120s)
  tab = open_tab("/")
  recalled = each(0, 1, 4, 5, 24)
  for spoiled in [1, 3, 6, 7, 14, 15, 48 - recalled] {
    show_lines(tab, recalled, spoiled)
    lines: List<(Text, Text)> =
      List.filled(spoiled, ("Disposal", "AMX-2417")) + List.filled(recalled, ("Recall", "LOS-4415"))
    expect tab.texts(css(".label")).size == 1 and kinds_listed(tab) == lines

    tab.set_printing(true)

    // Letter and A4 both have this much room: sideways, and upright inside margins of an inch.
    for (width, height) in [(979, 717), (602, 864)] {
      tab.resize(width, height)
      parts = tab.bounding_boxes(css(".label"))
      expect parts.all(it => parts[0].y + it.height <= F64(height))
    }

    expect kinds_listed(tab) == lines
    expect tab.count(css(".label:has(figure) .handling")) == if recalled > 0 { 2 } else { 1 }
    expect tab.texts(css(".label")).all(it => it.contains("R-1043") and it.contains("Box 1 of 1"))
    tab.set_printing(false)
  }
}
