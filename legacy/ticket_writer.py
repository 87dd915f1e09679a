"""The cutting room's older ticket writer, which prints and parses bundle tickets.

Its printer knows one kind of job: a single roll with no flaws. Its parser reads any ticket in this
layout, where every field has fixed columns and NOTE is free text:

    +--------------------------------------------+
    | CUT    C1042         STYLE OXFORD          |
    | BUNDLE 00001         SIZE  M               |
    | STACK  01            PART  01 FRONT        |
    | ROLL   R-101         SHADE A               |
    | LAYERS 001-012       QTY   012             |
    | NOTE                                       |
    +--------------------------------- CHECK 45 -+

The check number covers the six lines of fields, and changes if any one character of them does.
"""

import re
from collections import namedtuple

Ticket = namedtuple(
    "Ticket", "cut style bundle size stack part part_name roll shade first_layer last_layer note"
)

NAME_WIDTH = 12
NOTE_WIDTH = 35
LINES_PER_TICKET = 8

TOP = "+" + "-" * 44 + "+"
BOTTOM = "+" + "-" * 33 + " CHECK %02d -+"
BODY = (
    "| CUT    %-12s  STYLE %-12s    |\n"
    "| BUNDLE %05d         SIZE  %-12s    |\n"
    "| STACK  %02d            PART  %02d %-12s |\n"
    "| ROLL   %-12s  SHADE %-12s    |\n"
    "| LAYERS %03d-%03d       QTY   %03d             |\n"
    "| NOTE   %-35s |\n"
)


class TicketError(ValueError):
    """Text that isn't a ticket. `line` counts from 1."""

    def __init__(self, line, reason):
        super().__init__("line %d: %s" % (line, reason))
        self.line = line
        self.reason = reason


def _check_number(body):
    return int.from_bytes(body.encode("ascii"), "big") % 97


def _fits(text, width):
    return len(text) <= width and text.isascii() and text.isprintable() and text == text.strip()


def _check_fields(t):
    for name in (t.cut, t.style, t.size, t.part_name, t.roll, t.shade):
        if not name or not _fits(name, NAME_WIDTH):
            raise ValueError("%r doesn't fit a name's field" % name)
    if not _fits(t.note, NOTE_WIDTH):
        raise ValueError("%r doesn't fit the note's field" % t.note)
    if not (1 <= t.bundle <= 99999 and 1 <= t.stack <= 99 and 1 <= t.part <= 99):
        raise ValueError("the bundle, stack or part number is out of range")
    if not 1 <= t.first_layer <= t.last_layer <= 999:
        raise ValueError("the layers are out of range")


def format_ticket(t):
    """Returns one ticket's text. Raises ValueError if a field doesn't fit."""
    _check_fields(t)
    quantity = t.last_layer - t.first_layer + 1
    body = BODY % (
        t.cut, t.style, t.bundle, t.size, t.stack, t.part, t.part_name, t.roll, t.shade,
        t.first_layer, t.last_layer, quantity, t.note,
    )
    return TOP + "\n" + body + BOTTOM % _check_number(body) + "\n"


def print_job(cut, style, roll, shade, layers, bundle_size, stacks):
    """Yields the text of each ticket. `stacks` has a (size, part names) pair for each garment on
    the marker. Each stack is tied off from the bottom, and a bundle has a ticket for each part."""
    bundle = 0
    for stack, (size, parts) in enumerate(stacks, 1):
        for first in range(1, layers + 1, bundle_size):
            last = min(first + bundle_size - 1, layers)
            bundle += 1
            for part, name in enumerate(parts, 1):
                yield format_ticket(
                    Ticket(cut, style, bundle, size, stack, part, name, roll, shade, first, last, "")
                )


def _line_pattern(template):
    pattern = re.escape(template)
    pattern = re.sub(r"%\\-(\d+)s", r"([ -~]{\1})", pattern)
    return re.compile(re.sub(r"%0(\d)d", r"([0-9]{\1})", pattern))


_LINE_PATTERNS = [_line_pattern(line) for line in [TOP, *BODY.splitlines(), BOTTOM]]


def _parse_ticket(lines, start):
    fields = []
    for number, (pattern, line) in enumerate(zip(_LINE_PATTERNS, lines), start):
        match = pattern.fullmatch(line)
        if not match:
            raise TicketError(number, "this line isn't in the ticket layout")
        fields.extend(field.rstrip() for field in match.groups())
    if len(lines) < LINES_PER_TICKET:
        raise TicketError(start, "the ticket is cut short")

    cut, style, bundle, size, stack, part, name, roll, shade, first, last, qty, note, check = fields
    if int(check) != _check_number("\n".join(lines[1:-1]) + "\n"):
        raise TicketError(start, "the ticket's check number is wrong")
    ticket = Ticket(
        cut, style, int(bundle), size, int(stack), int(part), name, roll, shade,
        int(first), int(last), note,
    )
    try:
        _check_fields(ticket)
    except ValueError as error:
        raise TicketError(start, str(error)) from None
    if int(qty) != ticket.last_layer - ticket.first_layer + 1:
        raise TicketError(start, "the quantity doesn't match the layers")
    return ticket


def parse_tickets(text):
    """Returns the tickets in `text`. Raises TicketError at the first one that's damaged."""
    lines = text.split("\n")
    if lines[-1] == "":
        lines.pop()
    return [
        _parse_ticket(lines[at:at + LINES_PER_TICKET], at + 1)
        for at in range(0, len(lines), LINES_PER_TICKET)
    ]
