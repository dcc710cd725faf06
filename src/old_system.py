"""Answers the port in old_system.stet by calling the code in legacy/."""

from legacy import roster_reader
from stet import ReadDuty, Shift, Unreadable


def read_roster(text):
    try:
        roster = roster_reader.read_roster(text)
    except roster_reader.RosterError as error:
        raise Unreadable(str(error)) from None
    return [
        ReadDuty(duty.assistant, duty.client, [Shift(*shift) for shift in roster.shifts(duty)])
        for duty in roster.duties
    ]
