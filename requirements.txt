# The old writer and reader need only the standard library.
# files: legacy
