"""Answers the port in old_system.stet by calling the code in legacy/."""

from legacy import roster_reader, roster_writer
from stet import ReadDuty, Shift, Unreadable


def write_roster(first_monday, weeks, duties):
    return roster_writer.write_roster(first_monday, weeks, [_legacy_duty(duty) for duty in duties])


def _legacy_duty(duty):
    return roster_writer.Duty(
        duty.assistant,
        duty.client,
        duty.utc_offset_minutes,
        [roster_writer.Hours(*hours) for hours in duty.hours],
        set(duty.holidays),
    )


def read_roster(text):
    try:
        roster = roster_reader.read_roster(text)
    except roster_reader.RosterError as error:
        raise Unreadable(str(error)) from None
    return [
        ReadDuty(duty.assistant, duty.client, [Shift(*shift) for shift in roster.shifts(duty)])
        for duty in roster.duties
    ]
