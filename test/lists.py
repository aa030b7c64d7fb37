"""Builds the large master lists that the scripts in this folder save."""
from client import MOST, name


def mesh(count, length_mm):
    """The slowest wires to compare: each has two rows, and the longest names and colour."""
    splices = count // 2
    wires = [
        {
            "name": name("W", i),
            "from": name("S", i % splices),
            "to": name("S", (i + 1 + i // splices) % splices),
            "colour": "😀" * 40,
            "gauge": 1,
            "length_mm": length_mm,
        }
        for i in range(count)
    ]
    points = [{"name": name("S", i), "x_mm": i, "y_mm": 0} for i in range(splices)]
    return {"options": [], "connectors": [], "splices": points, "wires": wires}


def jumpers(names, length_mm, entries=MOST):
    """Conditions that are full of the shortest names take the most memory once they're read."""
    plain = {"from": "X", "to": "X", "colour": "r", "gauge": 1, "length_mm": length_mm}
    return {
        "options": ["a"],
        "connectors": [{"name": "X", "x_mm": 0, "y_mm": 0}],
        "splices": [],
        "wires": [{"name": each, **plain, "when": {"none_of": ["a"] * entries}} for each in names],
    }
