# Crash dump thinner

Groups crash dumps by similar call stacks, and keeps a varied sample of each failure within a disk budget.
