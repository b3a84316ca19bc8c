#!/usr/bin/env python3
"""Plans and repairs README.md's small hunt, and checks that it goes as shown."""
import re
from pathlib import Path

from program import hunt

readme = (Path(__file__).parent.parent / "README.md").read_text()
party, printout, saved, new_places, repair_walk = re.findall(r"(?s)```text\n(.*?)```", readme)

Path("party.txt").write_text(party)
assert hunt("plan", "party.txt", "--save", "hidden.txt").startswith(printout)
assert Path("hidden.txt").read_text() == saved

Path("party.txt").write_text(re.sub(r"place: Shed\n.+\n", new_places, party))
assert f"{repair_walk}\nClue slips" in hunt("repair", "party.txt", "hidden.txt")
