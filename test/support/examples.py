"""Picks out README.md's examples, for the scripts that run them."""

import pathlib
import re


def examples():
    """Returns each Stet program, with the output that the next block shows."""
    readme = pathlib.Path("README.md").read_text()
    blocks = re.findall(r"^```(\w+)\n(.*?)^```$", readme, re.M | re.S)
    programs, outputs = blocks[::2], blocks[1::2]
    assert programs and [kind for kind, _ in blocks] == ["stet", "text"] * len(programs)
    return [(program, output) for (_, program), (_, output) in zip(programs, outputs)]
