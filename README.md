# Seesaw

A web page, written in Stet, that turns a group's this-or-that judgments into priority weights.
