# Notes

## Open questions about the spec
- **Which queueing model?** The spec names none. The program reads a network of first-come,
  first-served stations with one server each from a file.
- **Which faults?** The network loses, repeats, delays and reorders packets, and cuts workers off for
  a while. It never changes a packet, and no node crashes or loses its memory. Surviving a crash
  would need saved checkpoints, which the spec doesn't ask for.
- **How "jointly"?** Every worker has a say in every round, and one coordinator gathers the answers.
  It holds no events. While it can't reach a worker, work goes on but nothing more is settled.

## Rules that must always hold
1. The settled history is the one that I'd get by running the same model in order on one worker.
2. The settled time never moves backward.
3. The settled time never passes an event or a cancellation that hasn't been delivered.
4. Nothing before the settled time is ever undone, and a state is only released once it's before
   the settled time.
5. A cancellation removes exactly its own event, even if it arrives first.
6. As long as some packets get through, the run ends, with every saved state released.
