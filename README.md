# Harvester NMEA Stand Logger
A UDP server that follows a tree harvester's NMEA 0183 position reports, and logs a felled stem only
if a trustworthy position lies inside the active permit area.
