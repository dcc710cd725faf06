"""The agency's older roster code."""
