# headervalues
Reads header values as typed items, lists or dictionaries, according to a shape that you declare,
and writes each back in one canonical spelling.
