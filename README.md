# unspin

Runs a command on a pseudo-terminal, so that it prints promptly.
