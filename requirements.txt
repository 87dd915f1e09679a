# files: legacy/ticket_writer.py
