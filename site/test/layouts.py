#!/usr/bin/env python3
"""Checks that each style sheet switches at just the limits that style.css gives for the layouts."""
import pathlib
import re
import sys

site = pathlib.Path(__file__).resolve().parent.parent
main_sheet = site / "style.css"
layouts = dict(re.findall(r"^ +([a-z -]+): (\(.*\))$", main_sheet.read_text(), re.MULTILINE))

faults, unused = [], set(layouts)
for sheet in [main_sheet, *sorted(site.glob("src/**/*.css"))]:
    for limits, name in re.findall(r"@media (.*?) \{(?: /\* (.*?) \*/)?", sheet.read_text()):
        unused.discard(name)
        if re.search("width|height", limits) and layouts.get(name) != limits:
            faults.append(f"{sheet.name}: {limits} isn't style.css's layout {name!r}")

faults += [f"style.css: no sheet uses the layout {name!r}" for name in sorted(unused)]
sys.exit("\n".join(faults) or None)
