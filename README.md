# theorems

Reads and writes archives of nameless theorems.
