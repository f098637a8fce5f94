#!/usr/bin/env -S python3 -B
"""Prints returns on Letter and A4, since a page test isn't split into sheets."""
import os
import pathlib
import re
import shutil
import sys

from support import printer

RESTOCK = ["RESTOCK", "Sealed, resalable stock only."]
RECALL = ["RECALL", "Quarantine. Not for sale or use."]
DISPOSAL = ["DISPOSAL", "To be destroyed. Not for sale or use."]


def finish(tab, lines, uses_fewer_boxes=False):
    # Each port has storage of its own, so this is a first visit.
    tab.call("Page.navigate", url=printer.serve(pathlib.Path(os.environ["SITE"])))
    for batch, packs, seal in lines:
        tab.type("Batch number", batch)
        tab.click(batch)
        tab.type("Loose packs", str(packs))
        for name in [seal, "Room", "Add to crate"]:
            tab.click(name)
    tab.click("Review")
    if uses_fewer_boxes:
        tab.click("Use fewer boxes")
    tab.type("Your name", "Ada")
    tab.click("The packs are as described above.")
    tab.click("Finish and make labels")


def printouts(tab, button):
    return [tab.print_by_button(button), tab.print_by_browser()]


def expect_together(sheet, texts):
    assert all(text in sheet for text in texts), f"{texts} aren't all on: {sheet}"


def listed(sheets):
    """The count and batch of each line on the labels, whose sheets all have to name their box."""
    found = []
    for sheet in sheets:
        if lines := re.findall(r"(\d+) × [A-Z][^×]*?([A-Z]{3}-\d{4})", sheet):
            assert "R-1043" in sheet and re.search(r"Box \d+ of", sheet), f"no box is named on: {sheet}"
            found += lines
    return sorted(found)


def a_joined_label_of_ten_lines(tab):
    opened = "MET-6602 AMX-2417 OME-7731 SER-5120 ATV-9054 APX-1188 LOS-4419 SAL-8140 OME-7702".split()
    lines = [("LOS-4415", 3, "Intact")] + [(batch, 2, "Opened") for batch in opened]
    finish(tab, lines, uses_fewer_boxes=True)
    for sheets in printouts(tab, "Print labels and credit"):
        expect_together(sheets[0], RECALL + DISPOSAL + ["Box 1 of 1 · 21 packs", "R-1043-1"])
        assert listed(sheets) == sorted((str(packs), batch) for batch, packs, _ in lines)
        expect_together(sheets[-1], ["Expected credit $16.80"])


def a_label_of_48_lines(tab):
    finish(tab, [("ATV-9054", 1, "Opened")] * 48)
    for sheets in printouts(tab, "Print labels and credit"):
        expect_together(sheets[0], DISPOSAL + ["Box 1 of 1 · 48 packs", "R-1043-1"])
        assert listed(sheets) == [("1", "ATV-9054")] * 48


def a_return_of_84_rows(tab):
    finish(tab, [("ATV-9054", 1, "Intact")] * 42 + [("OME-7731", 1, "Intact")] * 42)
    rows = [("ATV-9054", "2.46")] * 42 + [("OME-7731", "2.95")] * 42
    for sheets in printouts(tab, "Print labels and credit"):
        for box, packs in [(1, 48), (2, 36)]:
            [sheet] = [it for it in sheets if f"R-1043-{box}" in it]
            expect_together(sheet, RESTOCK + [f"Box {box} of 2 · {packs} packs"])
        assert listed(sheets) == [("1", batch) for batch, _ in rows]
        statement = " ".join(sheets).split("line by line")[1]
        found = re.findall(r"([A-Z]{3}-\d{4}).*?paid\)? ?\$([\d.]+)", statement)
        assert found == rows, f"the statement has {len(found)} rows"
        expect_together(sheets[-1], ["Expected credit $227.22"])

    tab.click("Print a query")
    for sheets in printouts(tab, "Print query"):
        found = re.findall(r"([A-Z]{3}-\d{4}).*?\$([\d.]+)", " ".join(sheets))
        assert found == rows, f"the query has {len(found)} rows"
        expect_together(sheets[0], ["Query on return R-1043", "$227.22", "ATV-9054"])


chromium = shutil.which("chromium") or shutil.which("chromium-browser") or shutil.which("google-chrome")
if not chromium:
    pathlib.Path(os.environ["SKIP_FILE"]).write_text("there's no Chromium on the PATH")
    sys.exit()

for paper in printer.PAPERS:
    with printer.open_tab(chromium, paper) as tab:
        for case in [a_joined_label_of_ten_lines, a_label_of_48_lines, a_return_of_84_rows]:
            print(f"{case.__name__}, on {paper}", flush=True)
            case(tab)
