# Feeder Supply Trace

A UDP server that tells control room displays what feeds a stretch of power line, and who would lose
supply if certain switches changed.
