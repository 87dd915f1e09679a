"""The Python side of old_writer.stet. It only converts values for the older module."""

import ticket_writer
from stet import Damaged, Ticket


def parse(text):
    try:
        # Any byte decodes as Latin-1, so the parser gets to name the line that isn't ASCII.
        tickets = ticket_writer.parse_tickets(text.decode("latin-1"))
    except ticket_writer.TicketError as error:
        raise Damaged(error.line, error.reason) from None
    return [Ticket(**ticket._asdict()) for ticket in tickets]


class OldPrinter:
    def __init__(self, tickets):
        self.tickets = tickets

    @staticmethod
    def start(job):
        return OldPrinter(ticket_writer.print_job(**job._asdict()))

    def next(self):
        return next(self.tickets, "").encode("ascii")
