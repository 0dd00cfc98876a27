"""Makes voyages as they're saved. The codes of the acts are those of site/src/rules/codes.stet."""
import json
import pathlib

COLUMNS, ROWS = 112, 128
START = (56, 118)
LONGEST_CAST = 7

NORTH, EAST, SOUTH, WEST = range(4)
STEPS = {NORTH: (0, -1), EAST: (1, 0), SOUTH: (0, 1), WEST: (-1, 0)}

# The old hand's voyage through delta no. 1, which ends at the sea.
FINISHED = json.loads((pathlib.Path(__file__).parent / "finished.json").read_text())


def cast(column, row):
    return len(STEPS) + row * COLUMNS + column


def wait(minutes):
    return -minutes


def spot_after(acts, start=START):
    """Where the acts leave the boat, if it never strikes."""
    column, row = start
    for across, down in (STEPS[act] for act in acts if act in STEPS):
        column, row = column + across, row + down
    return column, row


def square_around(column, row):
    """The spots on the paper that are no more than a cast's length off each way."""
    reach = range(-LONGEST_CAST, LONGEST_CAST + 1)
    return [(column + across, row + down) for across in reach for down in reach
            if 0 <= column + across < COLUMNS and 0 <= row + down < ROWS]


def as_text(value):
    """JSON with no spaces, as the page writes it."""
    return json.dumps(value, separators=(",", ":"))


def shelf_text(journals):
    return as_text({"journals": journals})
