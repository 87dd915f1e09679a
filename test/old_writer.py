#!/usr/bin/env python3
"""Tests the older Python module by itself, since the command is judged against it."""

import pathlib
import sys
import unittest

sys.dont_write_bytecode = True
sys.path.insert(0, str(pathlib.Path(__file__).resolve().parent.parent / "legacy"))

from ticket_writer import Ticket, TicketError, format_ticket, parse_tickets, print_job

TICKET = Ticket("C1042", "OXFORD", 1, "M", 1, 1, "FRONT", "R-101", "A", 1, 12, "")
TEXT = """\
+--------------------------------------------+
| CUT    C1042         STYLE OXFORD          |
| BUNDLE 00001         SIZE  M               |
| STACK  01            PART  01 FRONT        |
| ROLL   R-101         SHADE A               |
| LAYERS 001-012       QTY   012             |
| NOTE                                       |
+--------------------------------- CHECK 45 -+
"""


class OldWriter(unittest.TestCase):
    def test_layout(self):
        self.assertEqual(format_ticket(TICKET), TEXT)
        self.assertEqual(parse_tickets(TEXT), [TICKET])

    def test_full_fields_read_back(self):
        name = "| a  b %s \\|"
        full = Ticket(name, name, 99999, name, 99, 99, name, name, name, 1, 999, "n" * 35)
        self.assertEqual(len(format_ticket(full)), len(TEXT))
        self.assertEqual(parse_tickets(format_ticket(full)), [full])

    def test_fields_that_do_not_fit_are_refused(self):
        for change in [
            {"roll": "R" * 13}, {"roll": ""}, {"shade": "A "}, {"size": "\u00e9"}, {"cut": "a\nb"},
            {"note": "n" * 36}, {"bundle": 100000}, {"stack": 0}, {"first_layer": 13},
        ]:
            with self.subTest(change), self.assertRaises(ValueError):
                format_ticket(TICKET._replace(**change))

    def test_a_job_is_tied_off_from_the_bottom(self):
        text = "".join(print_job("C", "S", "R", "A", 5, 3, [("M", ["F", "B"]), ("L", ["F"])]))
        self.assertEqual(
            [(t.bundle, t.size, t.part_name, t.first_layer, t.last_layer) for t in parse_tickets(text)],
            [(1, "M", "F", 1, 3), (1, "M", "B", 1, 3), (2, "M", "F", 4, 5), (2, "M", "B", 4, 5),
             (3, "L", "F", 1, 3), (4, "L", "F", 4, 5)],
        )

    def test_every_change_of_one_character_is_noticed(self):
        for at, original in enumerate(TEXT):
            for code in [*range(32, 127), 10, 233]:
                if chr(code) != original:
                    with self.assertRaises(TicketError):
                        parse_tickets(TEXT[:at] + chr(code) + TEXT[at + 1:])

    def test_a_ticket_that_is_cut_short_is_noticed(self):
        for size in range(1, len(TEXT) - 1):
            with self.assertRaises(TicketError) as caught:
                parse_tickets(TEXT + TEXT[:size])
            self.assertGreater(caught.exception.line, 8)


unittest.main()
