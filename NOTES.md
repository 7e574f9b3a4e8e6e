# Notes

## Open questions about the spec
- The spec gives no file format, so README.md defines one.
- It doesn't say what "the greediest route" is. Here it's the widest path that only follows pipes forward.
- It doesn't say whether a student chooses how much to push. Here a push always sends all that its path has room for.
- Several cuts can limit the total equally. The one shown is the one nearest the source.

## What must always hold
1. No pipe carries more than its capacity, or less than nothing.
2. Every junction between the source and the sink passes on exactly what it receives.
3. The run ends only when the flow equals the capacity of the displayed cut, and then no flow could be larger.
4. Until the run ends there's a path to push along, whatever was chosen before, and every push raises the total.
5. The spare pane tells the truth: each pipe offers its unused capacity forward, and what it carries backward.
6. The network on the screen is the one in the teacher's file. A file with a mistake is refused, and never guessed at.
