# Dictionary feeds by audience

A TCP server that gives each dictionary app only the entries that its audience may see.
