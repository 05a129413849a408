# Crash hunt

An HTTP service that sends test consoles to the builds most likely to show where an occasional
crash began.
