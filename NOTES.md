# Notes

## Open questions about the spec
- **Who may send?** The spec names no sign-in, and NMEA has none. Anyone who can reach the port can
  report a position or use up a stem number, so the port belongs on a private network.
- **Is a refusal final?** Here it is. If a repeated datagram were judged again, a tree that was felled
  outside the permit would be logged once the machine had driven back in.
- **Do stem numbers start again for each permit?** Here they don't. Otherwise a datagram that was
  repeated after a switch would count its tree twice.

## Rules that must always hold
1. A stem is logged only if the machine's latest position is recent, of a quality that the active
   permit accepts, and inside that permit's polygon.
2. Any other stem is refused, and I'm told why.
3. No tree is counted twice, however often or late its datagram arrives.
4. A sentence with a bad checksum changes nothing.
5. A late or repeated position never replaces a newer one, and never looks fresher than it is.
6. Once the machine has been told a stem's verdict, that verdict is never lost or changed.
