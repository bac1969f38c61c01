"""Reads what `call` prints. Anything that it doesn't recognize is an error."""
import math
import re
from dataclasses import dataclass

CALL = re.compile(
    r"At (?P<time>\S+) s: (?P<verdict>IN|OUT|TOO CLOSE) (?:by|to call \(margin) (?P<margin>\S+) mm\)?\n"
    r"  Line: .*\n"
    r"  Bounce: +x = (?P<x>\S+) mm, y = (?P<y>\S+) mm, .*\n"
    r"  Ellipse: +±(?P<long>\S+) mm by ±(?P<short>\S+) mm, long axis at (?P<degrees>\S+)° .*"
)
UNCALLED = re.compile(r"At (?P<time>\S+) s: (?P<verdict>NO CALL|not a bounce)\n  (?P<reason>.*)")
GAP = re.compile(r"between (\S+) s and (\S+) s")


@dataclass
class Ellipse:
    """Its centre and half-axes are in millimetres."""

    x: float
    y: float
    long: float
    short: float
    degrees: float

    def radii(self, x, y):
        """Returns how far out a point in metres is, where the edge is at 1."""
        dx, dy = 1000 * x - self.x, 1000 * y - self.y
        cos, sin = math.cos(math.radians(self.degrees)), math.sin(math.radians(self.degrees))
        return math.hypot((dx * cos + dy * sin) / self.long, (dy * cos - dx * sin) / self.short)


@dataclass
class Event:
    text: str
    time: float
    verdict: str  # IN, OUT, TOO CLOSE, NO CALL or "not a bounce".
    margin: float = None  # A call's, in millimetres. It's negative for a ball that's out.
    ellipse: Ellipse = None  # A call's.
    gap: tuple = None  # The first and last time of a gap that gets a NO CALL of its own.


@dataclass
class Report:
    head: str  # The lines about the whole tracks.
    events: list

    @property
    def calls(self):
        return [event for event in self.events if event.ellipse]


def read_event(text):
    if call := CALL.fullmatch(text):
        margin = float(call["margin"]) * (-1 if call["verdict"] == "OUT" else 1)
        ellipse = Ellipse(*map(float, call.group("x", "y", "long", "short", "degrees")))
        return Event(text, float(call["time"]), call["verdict"], margin, ellipse)

    uncalled = UNCALLED.fullmatch(text)
    assert uncalled, text
    gap = GAP.search(uncalled["reason"])
    return Event(text, float(uncalled["time"]), uncalled["verdict"], gap=gap and tuple(map(float, gap.groups())))


def read_report(output):
    head, *paragraphs = output.rstrip().split("\n\n")
    assert all(line.startswith(("Camera B's clock ", "Paired ")) for line in head.splitlines()), output
    return Report(head, [read_event(text) for text in paragraphs])
